# Notes

## Rules that must always hold
1. Consecutive strips, and the strips of neighbouring sections, meet with no gap and no false overlap, beyond the rounding that's described below.
2. All the ground that a section sweeps while it's on is painted, even in a tight turn, and no other ground is.
3. A section switches off when the treated share of the ground ahead exceeds the chosen limit. It stays on over fresh ground inside the field. In timed driving, that gives way to rule 12, to the wait for the first 25 cm, and to the rule for stretches that are too short for the delays.
4. Untreated, once-treated and repeatedly treated cells always add up to the field's total, and each count agrees with the map.
5. Every missed or doubled cell is reported in exactly one patch.
6. Bad input fails with a `Problem`, and a call that's refused changes nothing, including the commands that are still taking effect. The exception is a `Percent` out of range, which panics where the caller makes it.
7. On a straight pass over fresh ground, jitter within the limit that README.md gives switches no section off, beside a boundary or an earlier pass too.
8. After 3 m of steady motion, whatever came before it, the ground ahead is the ground that's painted next if that motion goes on. For a turn on the spot, the 3 m are at the ends.
9. The map depends only on the poses and the sections that were spreading, and not on the course.
10. Driving or standing for hours, timed or not, takes no more memory beyond the map, and no more time for each pose.
11. In timed driving, the map shows exactly the ground that each section swept while it was really spreading, with no gap or false overlap where a gate changes during a move.
12. In timed driving, switching off always works. With the master switch off, or the machine standing, no section is commanded on, however far apart the poses come.
13. Once a zone is marked, the look-ahead sees it just as it would a hole that was there from the start.
14. Marking a zone changes no cell outside it, and a zone that's refused changes nothing.

## Other rules
- A section is also off when more than a chosen share of the ground ahead is outside the field, and always when all of it is. The treated share is a share of the field's ground alone.
- The ground ahead is given in metres. It's the strip that the section would sweep if the machine held its present course, including its turn.
- Ground that a section would pass twice in one look-ahead counts twice.
- Missed and doubled areas are reported both as amounts and as places.
- Corners are rounded to 1024ths of a cell, so a part of the boom that moves less than that between poses can seem to step back, and double a stray cell at the pivot of a very slow turn. That's acceptable while README.md says so.
- A turn of 180 degrees between two poses, give or take a millionth, is taken to be clockwise.
- An arc is painted to within a sixteenth of a cell.
- The course, turn included, is the steady motion from an earlier pose to a recent one. The earlier pose is far enough back that the boom's middle has moved 2 m since, in a straight line, or its ends have swung 2 m. Swings to and fro cancel. For those 2 m, a boom that's narrower than 2 m swings as if it were that wide.
- It's measured again each time that the middle has moved 25 cm, or the ends have swung that far, so smaller noise while standing doesn't change it.
- It's straight ahead at the start, and after `jump_to`. What came before those, or before a change between forward and reverse, doesn't count. Until there are 2 m to measure, it's measured over what there is, once that's 25 cm.
- The machine has changed between forward and reverse once the boom's middle has come back 25 cm, so that's noticed within 50 cm, in a turn too. A slide or a turn on the spot that goes back the other way is no such change, and takes up to 3 m to notice.
- A machine that's reversing looks behind it. The caller doesn't give the direction.
- Look-ahead distances are those that the boom's middle travels. On a radius of under 2 m the machine is turning on the spot, and they're measured as if the radius were half the boom's width, if that's more. That limit allows for the rounding of the numbers given. A look-ahead goes round a circle once at most.
- If a section's strip ahead has no cell's centre in it, the cell under the middle of its far end stands for it.
- Every move is painted as it's given, with no smoothing. Noise while standing with sections on shows as a doubled line, and so would a false jump of the position.
- Where a boundary crosses or overlaps itself, all the ground that it winds around is in the field.
- A `min_area` that's NaN is refused, and a negative one leaves no patch out.
- Patches of equal size are listed from south to north, and then from west to east.

## Other rules of no-spread zones
- A zone takes in the same cells as a hole with its corners would, and may overlap holes, other zones and the boundary. From then on that ground is outside the field, so it's in no total and no patch, and the rules about painting don't cover it.
- Treated ground in a zone leaves the totals. Each count goes down by its own cells there, and no record is kept.
- A zone with none of the field's cells in it is accepted, and changes nothing. A zone can't be taken back.
- Corners are refused as a hole's are, and a zone that would leave no cell is refused with `empty_field`.
- Marking a zone doesn't move the boom, restart the course or end timed driving. It gives no command itself, and the next look-ahead or pose sees it.
- Marking a small zone takes no longer in a large field.

## Other rules of timed driving
- It begins as a jump does, with every gate shut and the master switch off. A `move_to` or `jump_to` that's accepted ends it, and what the gates had still to spread isn't painted.
- Beginning again starts a new clock, even at an earlier time.
- A section commanded on at a and off at b spreads from a plus the opening delay until b plus the shutting delay, if that leaves any time, even where a and b are the same. Spells that overlap join.
- Each command is early by its own delay. At a steady speed on a straight run, spreading starts and stops within one move of where an instant gate's would.
- Where a stretch is too short for the delays, a section spreads as little as it can outside the field, then misses as little as it can, and then doubles as little as it can.
- That's judged over the ground in view, which reaches past the longer delay by the difference between the two. If early and late are as good, the harm comes after the stretch. If early is better, a section may stop before a ditch or start before fresh ground, or stay off between two narrow ditches.
- The slower command stands if the edge that it was given for turns out to be up to half a move further on.
- Speed times a delay is a look-ahead distance like any other, so on a radius of under 2 m the commands aren't early enough.
- Ground ahead that leaves the grid's range counts as outside the field, and its pose is accepted. A length that leaves it from the first pose is refused.
- Speed is that of the boom's middle, in a straight line, over the last second or what there is of it. Under 0.25 m/s the machine is standing, as it is in a turn on the spot about its middle.
- A pose more than the longest gap after the last is a jump, which paints nothing. One beyond the grid's range is refused with `too_far`.
- A jump's speed is the straight line from the last accepted pose, over the time between them. Under 0.25 m/s it commands every section off at its own time, and otherwise it repeats the last commands.
- After the beginning or a jump, no section that's off is commanded on until the boom's middle has first got 25 cm from that pose, with the master switch on or off. Sections that are on are judged as usual.
- A pose that isn't a jump is a false fix if it's beyond the top speed's reach, or if its heading has turned both by more than 20 degrees and faster than 90 degrees a second. That's measured the short way round, from the last accepted pose. Untimed moves may turn as they like.
- Refused poses never count as a jump, however many of them agree with each other.
- The limits on gaps, standing, that wait and false fixes allow for the rounding of the numbers given.
- A time that isn't finite or is earlier than the last accepted one is refused, and so is a pose at the last pose's time. But switching off with such a time is accepted, and counts as given at the last accepted one. A pose and the master switch may share a time.
