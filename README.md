# coverage
This package is for software that controls a farm spreader. You give it a field's boundary and the boom's positions as they arrive. It maps the ground that has been spread, says which sections of the boom should be on, and reports what was missed or doubled.

**A spreader with real gates needs timed driving.** A gate takes time to open and to shut, so timed driving gives each command early and maps what was really spread. Untimed driving takes the gates to act at once, which suits a simulation or a record of a past job.

Read [Limits](#limits) before you connect a machine.

## Running a job
Make a program, and add this package to it.

```sh
stet new spreader tool empty
cd spreader
stet add PATH_TO_THIS_FOLDER farm/coverage
```

Put this in src/main.stet, and run it with `stet run`.

```stet
import farm/coverage { Boom, Field, Painter, Point, Pose, Timing }

fn main() {
  corners = [(0.0, 0.0), (24.0, 0.0), (24.0, 100.0), (0.0, 100.0)]
  field = Field.new(corners.map(((x, y)) => Point { x, y }))
  start = Pose { x: 12.0, y: -10.0, heading: 0.0 }
  var painter = Painter.new(field, Boom.even(24.0, 8), start)
  timing = Timing {
    opening_delay: 1.24,
    shutting_delay: 0.46,
    length: 1.0,
    top_speed: 15.0,
    longest_gap: 2.0,
  }

  // One pass north at 5 m/s, from 10 m before the field, with ten poses a second.
  painter.begin_timed(start, 0.0, timing)
  painter.set_master(true, 0.0)
  var was_on = false
  for step in 1..=240 {
    time = F64(step) / 10.0
    pose = Pose { ..start, y: start.y + 5.0 * time }

    // A real program sends these to the gates. After a bad pose, it carries on with the next.
    commands = painter.drive_to(pose, time) catch :false_fix | :bad_time { continue }
    if commands[0] != was_on { Console.print("{commands[0]} at {pose.y} m") }
    was_on = commands[0]
  }

  for patch in painter.missed_patches() { Console.print("missed {patch.area.round()} m2") }
}
```

It prints where the left section is commanded on and off, and the ground that was missed.

```text
true at -6.5 m
false at 97.5 m
missed 5 m2
```

For an untimed job with a pond and tight corners, run `stet build demo/main.stet -o tmp/demo` in this folder. Then tmp/demo prints maps of it.

## The calls
Positions are metres east and north on a flat map, such as a UTM zone, and times are in seconds. A pose is the middle of the boom, not the antenna, with a heading in degrees clockwise from the map's north. Sections are numbered from the driver's left. Bad input fails with a `Problem`, and changes nothing.

| Call | What it does |
|-|-|
| `Field.new(boundary, holes, cell_size)` | Lays out the cells, which are 10 cm by default. A cell is inside a shape if its centre is. |
| `Boom.new(widths)`, `Boom.even(width, sections)` | Describes the sections. |
| `Painter.new(field, boom, start)` | Starts a job. |
| `begin_timed(pose, time, timing)` | Jumps there and begins timed driving on a new clock, with every gate shut and the master switch off. It keeps the map. |
| `set_master(is_on, time)` | Off commands every section off at that time, so shut the gates then. On lets the next pose command them. |
| `drive_to(pose, time)` | Paints what the gates really spread on the way, and returns each section's command. |
| `move_to(pose, sections_on)` | Makes an untimed move along an arc from the last pose, and paints the sections that were on. It needs one Bool for each section, and ends timed driving. |
| `jump_to(pose)` | Moves without painting, and ends timed driving. |
| `sections_wanted(look)`, `ground_ahead(look)` | Says which sections should be on in untimed driving, and gives the counts of cells behind that answer. |
| `mark_zone(corners)` | Marks a no-spread zone. |
| `totals()`, `area_of(cells)` | Counts untreated, once-treated and repeatedly treated cells, and converts a count to square metres. |
| `missed_patches(min_area)`, `doubled_patches(min_area)` | Lists connected patches, largest first, each with its area, its bounds and a point inside it. |
| `treatment_at(point)`, `tile_bytes()` | Reads one cell, as for drawing a map, and says how much memory the map uses. |

**Looking ahead.** Each section is judged by the next `length` metres of its ground, along the curve that the boom's middle is following. It's off if over `treated_limit` percent of the field's ground there is treated, if over `outside_limit` percent of the ground is outside the field, or if all of it is. Both limits are 50 by default. In timed driving these settings go in the `Timing`. In untimed driving they go in a `LookAhead`, whose `skip` starts the look that many metres ahead. If you set `skip` to speed times a gate's delay, the answer is for the gates, and `move_to` still needs the sections that were really spreading.

**Timed commands.** Each command comes early by its own delay, at the speed of the last second. Under 0.25 m/s the machine is standing, and every section is commanded off. After `begin_timed` or a jump, a section that's off waits until the boom's middle has first got 25 cm from that pose.

**Gaps and bad poses.** A pose more than `longest_gap` after the last accepted one is a jump, which paints nothing. A jump commands every section off if the straight line from that last pose works out at under 0.25 m/s, and otherwise repeats the last commands. Any other pose fails with `false_fix` if it's too far for `top_speed`, or if its heading has turned both by more than 20 degrees and faster than 90 degrees a second, the short way round. A time that goes back or isn't finite fails with `bad_time`, and so does a second pose at one time. Switching off is the exception: it accepts such a time, and counts from the last accepted one.

**No-spread zones.** You can mark a wet patch or a nest at any point in a job, and it's outside the field from then on. A zone takes in the same cells as a hole with those corners, and may overlap holes, other zones and the boundary, or miss the field altogether. Its corners are refused as a hole's are, and it fails with `empty_field` if it would leave no cell.

## Limits
The figures here are for the example's settings, speed and rate of poses, unless they say otherwise.

### Sizes and settings
- A field can be 524,288 cells across, which is 52 km at 10 cm. The boom and a `LookAhead` have to stay within twice that of its south-west corner, or the call fails with `too_far`.
- A boom can have up to 1,024 sections, and each delay can be from 0 to 10 s.
- `length` has to be at least the distance between poses, or a narrow band or ditch can pass unseen. Jitter may need more.
- A limit outside 0 to 100 panics where you build the `LookAhead` or the `Timing`. Check a number from outside with `Percent.of(n)`.

### Switching
- Moving off from standing misses all the ground that's covered until the last second's poses span 25 cm and the gates have opened. That's 6.7 m for a machine that leaves at once at 5 m/s. Backing up over treated ground first gives the gates room to open.
- Commands are late while the machine is speeding up, and on a radius of under 2 m.
- The curve ahead is measured over the last 2 m, so it takes up to 3 m to catch up when a turn starts or ends. A change between forward and reverse is noticed within 50 cm.
- A gate that's slower to open can't leave a gap shorter than the difference between its delays plus one move, which is 4.4 m. So it doubles a narrower band, and misses some ground beside a narrower ditch.
- A gate that's slower to shut can't spread for less than that distance. So it doubles some ground beside a sliver of fresh ground, or misses the sliver if there's no room for that inside the field.
- A section chatters on and off while its share stays near a limit, and more so with narrow sections.

### Zones and reports
- A zone that takes half a section's width or less is spread over, unless `outside_limit` is lowered.
- A zone can't be taken back, and ground in it that was already spread leaves the report. Read `totals()` first if you need a record of it.
- The next pose sees a new zone, but a gate still takes its shutting delay. What's spread in a zone, or anywhere else outside the field, isn't recorded.
- Rounding can leave out a patch of exactly `min_area`, as with 70 cm cells.
- Rounding can double a stray cell where the boom moves under a 1024th of a cell between poses, as at the pivot of a very slow turn.

### A bad signal
- Poses are painted as they're given, with no smoothing, so noise while standing with sections on shows as a doubled line. A false heading that isn't refused is painted as a swing of the boom there and back. The map shows that ground as doubled, and sections can go off over it. Errors of up to 20 degrees always get through, and of up to 90 with poses a second apart.
- At 5 m/s and ten poses a second, one position that's 80 cm out along the pass reads as reversing, and can leave a 4.4 m stripe.
- A false position that ends a gap is accepted as a jump, and can have the true ones refused for another longest gap. A false heading there can have them refused for up to 2 s, and the swing back is then painted. The gates keep their last commands meanwhile, and refused poses never count as a jump, however many agree.
- A pose with a false time far ahead is accepted as a jump, and every true time then fails with `bad_time`, except in switching off. Switching off with a finite time far ahead moves the clock, as a pose does. To recover, shut the gates, call `begin_timed` again and switch the master on.

### Jitter in the heading
Enough jitter switches sections off over fresh ground, because it swings the boom's ends back over their own trail and bends the look-ahead sideways. **On a straight pass over fresh ground, no section switches off while the heading stays within this limit either side of the true one,** even if the boom's end runs along a boundary or an earlier pass. Work it out in metres, seconds and degrees:

1. The reach is your highest speed times the longer delay, plus `length`.
2. The limit is `40 * section width / (reach + 1)^2`, or the figure below for your `length` if that's less.
3. Halve it if your lowest speed times the shorter delay is under 1 m.

| `length` of at least | Jitter of at most |
|-|-|
| 0.5 m | 0.25 degrees |
| 1 m | 0.5 degrees |
| 2 m | 1 degree |

In untimed driving, use `skip` for speed times either delay. For the first 2 m after the start, a jump or a change of direction, the limit is an eighth as much. In the example, the reach is 7.2 m and the formula gives 1.78, so the limit is the table's 0.5 degrees. With more jitter than your limit, smooth the headings first.

The limit is for a boom of up to 36 m in even sections of at least 0.5 m, with 10 cm cells, both of the look-ahead's limits at 50, and true positions up to a `length` apart. It doesn't cover a section that already overlaps the boundary or the earlier pass, the 3 m after a turn, or the 50 cm after a change of direction. Nor does it cover entering the field, where half a degree of jitter can miss about 4 m.

### Time and memory
These were measured on one core of a Xeon server, with a 36 m boom of 12 sections.

- A timed pose takes about 30 microseconds, in the tenth hour as in the first. It takes longer as the delays differ by more poses, up to 0.2 s with 1,024 sections.
- An untimed look-ahead and move take under 7 microseconds. A job of 1,000 hectares takes under 40 MB, and listing its patches takes under 0.1 s.
- A zone of 5 m by 5 m takes about 4 microseconds to mark, in a field of any size. Now and then a move or a zone has to grow the map, which took under 5 ms with a map of 260 MB.
- The largest field takes about 20 s to lay out, 30 s to list, 15 s to cover with a zone, and 600 MB. Laying out a field also takes up to 5 kB for each corner. Only memory limits the number of corners and the size of the map.

## What's proved
A strip is the four-cornered piece of ground that a section sweeps in a move, or in part of one. It covers a cell if the cell's centre is inside it. The proofs start from the field's cells, and from the strips' corners once they've been rounded to 1024ths of a cell. They don't show that a call finishes without a panic, or that good input is accepted, unless a rule below says so.

- **Seams.** Neighbouring strips share their exact corners, within a move and from one `move_to` to the next. Each cell inside the outline of two strips that share a side is in exactly one of them. Two strips on opposite sides of a line have no cell in common, but it's only tested that a drive's strips lie that way.
- **Untimed painting.** A new job has nothing treated. `move_to` treats each cell of the field once more for each strip that covers it, of the sections that are on, and changes no other cell. Twice and more aren't told apart. `jump_to` paints nothing.
- **Totals.** Each total is the number of cells that the map shows that way, and the three add up to the field's. `treatment_at` reads that same map, but finding the cell under its point is only tested.
- **Untimed switching.** `ground_ahead` gives the exact counts of cells in each section's strips ahead, or of one stand-in cell if they cover none. `sections_wanted` has a section on exactly when, by those counts, neither limit is exceeded and some of the ground is in the field. So a section is on if all of those cells, and the stand-in, are untreated cells of the field, and off if none is, unless `treated_limit` is 100. With no skip, the strips start where the last move ended. Where they go from there, and which cell stands in, are only tested.
- **Zones.** Marking a zone takes the cells that were found for it out of the field and its totals, never empties the field, and changes no other cell. It leaves the boom, its course and timed driving as they were. Finding those cells is only tested.
- **Gates.** A gate spreads from the opening delay after it's commanded on until the shutting delay after it's commanded off, and a later command takes none of that away.
- **Timed painting.** A move is cut into legs that join up, in which no gate starts or stops. Each leg is painted as an untimed move is, with the sections that were spreading then. Jumps, `begin_timed` and `set_master` paint nothing. This doesn't prove that the map shows what was really spread. It's only tested that the legs start from the last pose and lie on the right ground, and that the gates are given the right delays and times, and the commands that `drive_to` returns.
- **Timed commands.** Switching off is accepted whatever its time, and leaves no section commanded on. None is commanded on with the master switch off, after a move that finds the machine standing, or after a jump at under 0.25 m/s. A faster jump repeats the last commands. After `begin_timed` or a jump, no section comes on until a pose has been 25 cm from there. Measuring those speeds and distances is only tested.
- **Refusals.** A call that's refused leaves the painter as it was, the gates included. A move with the wrong number of sections is refused, and `Painter.new`, `move_to` and `jump_to` put a pose to the same check. A boom has as many sections as were asked for, from 1 to 1,024.

## What's only tested
- Where the strips lie is tested against a separate model of random drives, timed and untimed, with tight turns, reversing, delays and jumps. Straight runs, closed circles and twisted strips are checked for gaps and overlaps.
- The ground ahead is checked to be the ground that's painted next, after a random route and then 3 m of any steady motion, or 50 cm the other way.
- Which timed commands are given is only tested, beyond the rules above. Random straight passes start and stop within one move of an instant gate, and don't flicker with 2 cm of noise. Short stretches are compared with every series of commands, for delays up to two moves apart. Stops, creeping and jumps are compared with a separate model.
- The limit on jitter is tested by random straight passes between a boundary and an earlier pass, at up to 15 m/s and with delays of up to 10 s.
- The cells of boundaries, holes and zones are compared with a plain winding test, and jobs with zones are compared with jobs that had holes from the start. Patches are compared with a flood fill.
- Which inputs are refused, and which poses are jumps or false fixes, are only tested. Generated calls with NaNs, infinities and extreme sizes check that no input stops the program. Indexes and overflow that aren't proved safe are checked at run time.
- Scripts run the optimized package through ten hours of timed driving, a field of the greatest width, and small zones in large fields. slow/largest_field.stet fills the largest field, and is run by hand.

To check it all, run `stet prove --thorough` and `stet test --thorough --scripts`. AGENTS.md says where things are, and NOTES.md has the finer rules.
