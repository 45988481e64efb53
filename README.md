# coverage
A package that paints the ground swept by a farm spreader's sections, switches sections off over ground that's already treated, and reports what was missed or doubled.

Add it to a program with `stet add PATH_TO_THIS_FOLDER farm/coverage`, and then:

```stet
import farm/coverage { Boom, Field, LookAhead, Painter, Point, Pose }

fn main() {
  corners = [(0.0, 0.0), (40.0, 0.0), (40.0, 100.0), (0.0, 100.0)]
  field = Field.new(corners.map(((x, y)) => Point { x, y }), cell_size: 0.1)
  var painter = Painter.new(field, Boom.even(24.0, 8), Pose { x: 12.0, y: 0.0, heading: 0.0 })
  look = LookAhead { length: 1.0, treated_limit: 50 }

  // Two passes north, whose booms overlap by 10 m.
  for x in [12.0, 26.0] {
    painter.jump_to(Pose { x, y: 0.0, heading: 0.0 })
    for step in 1..=200 {
      sections_on = painter.sections_wanted(look)
      painter.move_to(Pose { x, y: F64(step) * 0.5, heading: 0.0 }, sections_on)
    }
  }

  for patch in painter.missed_patches() { Console.print("missed {patch.area.round()} m2") }
  for patch in painter.doubled_patches() { Console.print("doubled {patch.area.round()} m2") }
}
```

That prints `missed 200 m2` and `doubled 100 m2`. demo/main.stet drives a field with a pond and tight corners, and prints maps of it. Build it with `stet build demo/main.stet -o tmp/demo`.

## The calls
Positions are metres east and north on a flat map, such as a UTM zone. A pose is the middle of the boom, not the antenna, with a heading in degrees clockwise from the map's north. Sections are numbered from the driver's left. Poses are painted as they're given, with no smoothing.

| Call | What it does |
|-|-|
| `Field.new(boundary, holes, cell_size)` | Lays out the cells, which are 10 cm by default. A cell is inside a shape if its centre is. |
| `Boom.new(widths)`, `Boom.even(width, sections)` | Describes the sections, of which there can be up to 1,024. |
| `Painter.new(field, boom, start)` | Starts a job. |
| `move_to(pose, sections_on)` | Paints the strips of the sections that were on, along an arc from the last pose. It fails unless there's one Bool for each section. Ground outside the field isn't recorded. |
| `jump_to(pose)` | Moves without painting, as after losing the signal. |
| `sections_wanted(look)` | Says which sections should be on. |
| `ground_ahead(look)` | Gives the counts of cells behind that answer. |
| `mark_zone(corners)` | Marks a no-spread zone, which is outside the field from then on. |
| `begin_timed(pose, time, timing)` | Jumps there and begins timed driving, with every gate shut and the master switch off. `move_to` and `jump_to` end it. |
| `drive_to(pose, time)` | Paints what the gates really spread on the way, and returns each section's command. |
| `set_master(is_on, time)` | Off commands every section off at that time, so shut the gates then. In timed driving it's never refused: a time that goes back or isn't finite counts as the last accepted one. On lets the next pose command them. |
| `totals()`, `area_of(cells)` | Counts untreated, once-treated and repeatedly treated cells, and converts a count to square metres. |
| `missed_patches(min_area)`, `doubled_patches(min_area)` | Lists connected patches, largest first, each with its area, its bounds and a point inside it. |
| `treatment_at(point)` | Reads one cell, as for drawing a map. |
| `tile_bytes()` | Says how much memory the tiles use. |

A `LookAhead` covers `length` metres, starting `skip` metres ahead, along the curve that the boom's middle is following. Set `skip` to speed times the gate's delay, and `length` to at least the distance between positions, and to at least what the heading's jitter needs (see below). With a skip, the answer is for the gates, and `move_to` needs the sections that were really spreading. Timed driving works both out for you. A section is off if over `treated_limit` percent of the field's ground there is treated, if over `outside_limit` percent of the ground is outside the field, or if all of it is. Both limits are 50 by default.

Bad input fails with a `Problem`, and changes nothing. There's one exception: a limit is a `Percent`, so one outside 0 to 100 panics where you build the `LookAhead`. Check a number from outside with `Percent.of(n)`.

So that the arithmetic is exact, a field can be 524,288 cells across (52 km at 10 cm), and the boom and the ground ahead have to stay within twice that of its south-west corner.

## No-spread zones
Mark a wet patch or a nest at any point in a job, timed or not.

```stet
import farm/coverage { Boom, Field, LookAhead, Painter, Point, Pose }

fn ring(corners: [(F64, F64)]) -> List<Point> { corners.map(((x, y)) => Point { x, y }) }

fn main() {
  field = Field.new(ring([(0.0, 0.0), (24.0, 0.0), (24.0, 100.0), (0.0, 100.0)]))
  var painter = Painter.new(field, Boom.even(24.0, 4), Pose { x: 12.0, y: 0.0, heading: 0.0 })
  painter.move_to(Pose { x: 12.0, y: 50.0, heading: 0.0 }, [true; 4])

  // There's a wet patch just ahead, on the right.
  painter.mark_zone(ring([(12.0, 50.0), (30.0, 50.0), (30.0, 60.0), (12.0, 60.0)]))
  Console.print("{painter.sections_wanted(LookAhead { length: 1.0 })}")
  Console.print("{painter.area_of(painter.totals().field).round()} m2")
}
```

That prints `[true, true, false, false]` and `2280 m2`.

A zone takes in the same cells as a hole with those corners, and may overlap holes, other zones and the boundary, or miss the field altogether. Its corners are refused as a hole's are, and it fails with `empty_field` if it would leave no cell. It can't be taken back.

**Ground in a zone that was already spread leaves the report too,** so read `totals()` first if you need a record of it. In timed driving the next pose sees the zone, but a gate still takes its shutting delay. What it spreads in a zone that was marked too late isn't recorded.

## Timed driving
Give each pose with its time in seconds, and send the answer to the gates. Every report works as in an untimed job.

```stet
import farm/coverage { Boom, Field, Painter, Point, Pose, Timing }

fn main() {
  corners = [(0.0, 0.0), (24.0, 0.0), (24.0, 100.0), (0.0, 100.0)]
  field = Field.new(corners.map(((x, y)) => Point { x, y }))
  start = Pose { x: 12.0, y: -10.0, heading: 0.0 }
  var painter = Painter.new(field, Boom.even(24.0, 8), start)
  timing = Timing {
    opening_delay: 1.24,
    shutting_delay: 0.46,
    length: 1.0,
    top_speed: 15.0,
    longest_gap: 2.0,
  }

  // One pass north at 5 m/s, from 10 m before the field, with ten poses a second.
  painter.begin_timed(start, 0.0, timing)
  painter.set_master(true, 0.0)
  var was_on = false
  for step in 1..=240 {
    time = F64(step) / 10.0
    pose = Pose { ..start, y: start.y + 5.0 * time }
    commands = painter.drive_to(pose, time) catch :false_fix { continue }
    if commands[0] != was_on { Console.print("{commands[0]} at {pose.y} m") }
    was_on = commands[0]
  }

  for patch in painter.missed_patches() { Console.print("missed {patch.area.round()} m2") }
}
```

That prints `true at -6.5 m`, `false at 97.5 m` and `missed 5 m2`.

Each delay is from 0 to 10 s, and each command comes early by its own, at the speed of the last second. `Timing` also has `treated_limit` and `outside_limit`. Set `length` to at least the distance between poses, or a narrow band or ditch can pass unseen.

**Short stretches.** A gate that's slower to open can't leave a gap shorter than the difference between its delays plus one move, which is 4.4 m above. So it doubles a narrower band, and misses some ground beside a narrower ditch. A gate that's slower to shut can't spread for less than that, so it doubles some ground beside a sliver of fresh ground, and misses the sliver only if there's no room for that inside the field.

**Moving off from standing misses ground.** Under 0.25 m/s every section is commanded off. They're commanded on once the last second's poses span 25 cm, and spread an opening delay later. After `begin_timed` or a jump, a section that's off waits until the boom's middle has first got 25 cm from that pose. All the ground that's covered before it spreads is missed: 6.7 m for a machine that leaves at once at 5 m/s with the settings above, and less if it pulls away gently. To miss none, back up over treated ground first.

**A bad signal.** A pose more than `longest_gap` after the last is a jump, which paints nothing. It commands every section off if the straight line from the last accepted pose works out at under 0.25 m/s, and otherwise repeats the last commands. Any other pose fails with `false_fix` if it's too far for `top_speed`, or if its heading has turned both by more than 20 degrees and faster than 90 degrees a second, the short way round from the last accepted pose. A time that goes back or isn't finite fails with `bad_time`, except in switching off, and so does a second pose at one time. After either, carry on with the next pose. A jump beyond the grid's range fails with `too_far`.

**A smaller error in the heading is still painted,** as a swing of the boom there and back. The map then shows that ground as doubled, and sections can go off over it. Errors of up to 20 degrees always get through, and of up to 90 with poses a second apart. Jumps and untimed moves may turn as they like. So after a jump with a false heading, true poses are refused for up to 2 s, and the gates keep their last commands.

**A false time far ahead** is accepted as a jump, and then every true time fails with `bad_time`, except in switching off. The way out is to call `begin_timed` again, which starts a new clock and keeps the map. It takes every gate to be shut and the master switch to be off, so shut the gates, and then switch it on again.

## Jitter in the heading
The curve ahead is measured over the last 2 m, so that jitter doesn't read as a turn. The price is that it takes up to 3 m to catch up when a turn starts or ends. A change between forward and reverse is noticed within 50 cm.

Enough jitter still switches sections off over fresh ground. An end of the boom swings back over its own trail, and the look-ahead has to reach beyond that. Jitter also bends the look-ahead sideways, over a boundary or an earlier pass, and more so the further it reaches.

**On a straight pass over fresh ground, no section switches off while the heading stays within this limit either side of the true one,** even if the boom's end runs along a boundary or an earlier pass. Work it out in metres, seconds and degrees:

1. The reach is your highest speed times the longer delay, plus `length`.
2. The limit is `40 * section width / (reach + 1)^2`, or the figure below for your `length` if that's less.
3. Halve it if your lowest speed times the shorter delay is under 1 m.

| `length` of at least | Jitter of at most |
|-|-|
| 0.5 m | 0.25 degrees |
| 1 m | 0.5 degrees |
| 2 m | 1 degree |

In untimed driving, use `skip` for speed times either delay. For the first 2 m after the start, a jump or a change of direction, there's less to measure over, and the limit is an eighth as much.

Take 3 m sections at 5 m/s, with delays of 1.24 s and 0.46 s and a `length` of 1 m. The reach is 7.2 m and the formula gives 1.78, so the limit is the table's 0.5 degrees. At 8 m/s, with both delays at 2 s and a `length` of 2 m, the reach is 18 m and the limit is 0.33 degrees. With more jitter than your limit, smooth the headings first.

The limit is for a boom of up to 36 m in even sections of at least 0.5 m, with 10 cm cells, both of the look-ahead's limits at 50, and true positions up to a `length` apart. A section that already overlaps the boundary or the earlier pass stands less. Nor does the limit cover the 3 m after a turn or the 50 cm after a change of direction, while the course is still catching up.

## Speed
Cells are bits in tiles of 64 by 64, and a tile has memory of its own only while it's partly set. bench/main.stet spreads 1,000 hectares, a billion cells, with a 36 m boom of 12 sections. On one core of a Xeon server, a look-ahead and a move together take 4 to 7 microseconds, the tiles take under 40 MB, and listing the patches takes under 0.1 s. A timed pose takes about 25 microseconds with the delays above, in the tenth hour as in the first. It makes two look-aheads for each pose that comes in the difference between the delays, up to about 2,000, which take 0.2 s with 1,024 sections. A zone of 5 m by 5 m takes about 4 microseconds to mark, in a field of any size. Now and then the list of tiles has to grow, in a move or for a zone, which took under 5 ms with 260 MB of tiles. The largest field allowed takes about 20 s to lay out, 30 s to list, 15 s to cover with a zone, and 600 MB. Laying out a field also takes up to 5 kB for each corner, and only memory limits the number of corners or of partly set tiles.

## What's proved
A strip is the four-cornered piece of ground that a section sweeps in a move, or in part of one. It covers a cell if the cell's centre is inside it, by the even-odd rule.

The proofs start from the field's cells, and from the strips' corners once they've been rounded to 1024ths of a cell. Working those out from boundaries and poses is only tested. The proofs don't show that a call finishes without a panic, or that good input is accepted. Which inputs are refused is only tested, unless a rule below says otherwise.

**Seams** (raster/seams.stet, machine/boom.stet)
- A strip shares the exact corners of each side with the strip beyond that side, within a move and from one `move_to` to the next.
- No gap: each cell inside the outline of two strips that share a side is in exactly one of them, even if its centre is on the seam.
- No false overlap: two strips that lie on opposite sides of a line, such as their seam, have no cell in common. That a drive's strips do lie that way is only tested, and so are strips that twist or fold back, as in a tight turn.

**Painting** (coverage.stet, down to the edges' crossings and the tiles' bits)
- A new job has nothing treated. `move_to` treats each cell of the field once more for each strip that covers it, counting only the sections that are on, and changes no other cell. Twice and more aren't told apart.
- A `move_to` or `jump_to` that's refused changes nothing, and `jump_to` paints nothing. A move with the wrong number of sections is refused. `Painter.new`, `move_to` and `jump_to` all put a pose to the same check.
- A boom has as many sections as were asked for, from 1 to 1,024.

**Totals**
- Treated cells lie within the field, and doubled ones within the treated.
- Each total is the number of cells that the map shows that way, so none is negative, and the three add up to the field's. `treatment_at` reads that same map. Finding the cell under its point is only tested.

**Switching** (`ground_ahead` and `sections_wanted`, not the timed commands)
- `ground_ahead` adds up the exact numbers of untreated, treated and outside cells in each of a section's strips ahead, so a cell that's in two of them counts twice. If the strips are too thin to cover a cell, it counts one stand-in cell.
- With no skip, those strips start at the very corners where the last move ended. Where they go from there, and which cell stands in, are only tested.
- `sections_wanted` has a section on exactly when, by those counts, neither limit is exceeded and some of the ground is in the field.
- So a section is on if all the cells ahead of it, and the stand-in, are untreated cells of the field. It's off if none of them is, unless `treated_limit` is 100.

**Zones** (coverage.stet, field.stet, down to the tiles' bits)
- Marking a zone takes the cells that were found for it out of the field, treated or not, and changes no other cell. Finding those cells from the corners is only tested.
- Those cells are then in no total, and the look-ahead counts them as outside the field. That switches a section off only as the limits say, so a small zone can still be spread over.
- The field's total goes down by their number, and never to 0.
- Marking a zone leaves the boom, its course and timed driving as they were, and a zone that's refused changes nothing.

**Timed driving** (coverage.stet, machine/drive.stet, machine/gate.stet)
- A gate that's commanded on and then off spreads from the opening delay after the first command until the shutting delay after the second. A later command takes none of that away.
- A move is cut into legs, each starting where the one before ended, and no gate starts or stops spreading within a leg. Each cell of the field is treated once more for each of a leg's strips that covers it, counting only the sections that were spreading then.
- **Those two don't prove that the map shows what was really spread.** It's only tested that a move starts from the last timed pose, that the legs and their strips lie on the right ground, and that the gates are given the right delays and times, and the same commands that `drive_to` returns.
- Switching off is accepted whatever its time, and leaves no section commanded on.
- With the master switch off, `drive_to` commands no section on. Nor does it after a move that finds the machine standing, or a jump at under 0.25 m/s.
- After `begin_timed` or a jump, no section that's off is commanded on until a pose has been 25 cm from there. Measuring speeds and distances, and which commands a move gives otherwise, are only tested.
- A jump paints nothing, and at 0.25 m/s or more it repeats the last commands. `begin_timed` and `set_master` paint nothing.
- A `begin_timed`, `set_master` or `drive_to` that's refused changes nothing, the gates included.

## What's only tested
- All that's done in floats: where the joints are at a pose, the arc between two poses, and areas in square metres. Each cell is treated as often as a section passes over it, by a separate model of random drives with tight turns and reversing. Straight runs at any heading and closed circles leave no gap and no overlap. Nor do twisted strips, except that rounding can double a cell where the boom moves under a 1024th of a cell between poses.
- The course, and NOTES.md's rules about it. After a random route and then 3 m of any steady motion, or 50 cm the other way, the ground ahead is the ground that's painted next, with or without a skip. An hour of noisy poses leaves the course's memory small.
- The limit on jitter, by random straight passes between a boundary and an earlier pass, timed and untimed, at up to 15 m/s and with delays of up to 10 s.
- Timed painting, by that same model with random delays, jumps and switching, and which poses are jumps or false fixes.
- Which timed commands are given. Random straight passes start and stop within one move of an instant gate, and don't flicker with 2 cm of noise. Over short stretches, no series of commands does less harm, for all ground that fits in one view with delays up to two moves apart.
- Standing, with noise and poses up to 10 s apart. Random stops, creeping, reversing and jumps give the commands of a separate model.
- A boundary and its holes fill the same cells as a plain winding test, and a tangled one keeps within its memory.
- A zone takes the same cells as that winding test, and is refused as a hole would be. Random jobs with zones marked on the way look ahead, paint and report exactly as they do with holes from the start. On a straight timed pass, the commands are the same too, if the zone is marked before it comes into view.
- Patches are those that a flood fill finds, they add up to the totals, and they're listed in order and left out by area as described.
- That no input stops the program, by generated calls with NaNs, infinities and extreme sizes. Indexes and overflow that aren't proved safe are checked at run time.
- test/timed_day.sh checks the totals of ten hours of timed driving, and prints the time for each pose.
- test/zones.sh times small zones in a small field and in three large ones, and fails if they typically take over five times as long in a large one.
- test/widest_field.sh runs the optimized package on a field that spans the whole size allowed. slow/largest_field.stet fills that whole square and marks zones in it, and is run by hand.
