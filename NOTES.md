# Notes

## Rules that must always hold
1. Consecutive strips, and the strips of neighbouring sections, meet with no gap and no false overlap, beyond the rounding that README.md gives. That holds where a gate changes during a move too.
2. The map shows all of the field's ground that a section sweeps while it's really spreading, even in a tight turn, and no other ground. It depends only on the poses and the sections that were spreading, and not on the course.
3. A section switches off when the treated share of the ground ahead exceeds the chosen limit. It stays on over fresh ground inside the field. In timed driving, that gives way to rule 10, to the wait for the first 25 cm, and to the rule for stretches that are too short for the delays.
4. Untreated, once-treated and repeatedly treated cells always add up to the field's total, and each count agrees with the map.
5. Every missed or doubled cell is reported in exactly one patch.
6. Bad input fails with a `Problem`, and a call that's refused changes nothing, including the commands that are still taking effect. The exception is a `Percent` out of range, which panics where the caller makes it.
7. On a straight pass over fresh ground, jitter within the limit that README.md gives switches no section off, beside a boundary or an earlier pass too.
8. After 3 m of steady motion, whatever came before it, the ground ahead is the ground that's painted next if that motion goes on. For a turn on the spot, the 3 m are at the ends.
9. Driving or standing for hours, timed or not, takes no more memory beyond the map, and no more time for each pose.
10. In timed driving, switching off always works. With the master switch off, or the machine standing, no section is commanded on, however far apart the poses come.
11. Once a zone is marked, the look-ahead sees it just as it would a hole that was there from the start. Marking it changes no cell outside it.

## Other rules

### Fields, painting and patches
- Where a boundary crosses or overlaps itself, all the ground that it winds around is in the field. A strip that crosses itself covers cells by the even-odd rule.
- A move turns the short way round, and an untimed one is never refused for turning too fast. A turn of 180 degrees, give or take a millionth, is taken to be clockwise.
- An arc is painted to within a sixteenth of a cell.
- A `min_area` that's NaN is refused, and a negative one leaves no patch out.
- Patches of equal size are listed from south to north, and then from west to east.

### The course and the look-ahead
- The course, turn included, is the steady motion from an earlier pose to a recent one. The earlier pose is far enough back that the boom's middle has moved 2 m since, in a straight line, or its ends have swung 2 m. Swings to and fro cancel. For those 2 m, a boom that's narrower than 2 m swings as if it were that wide.
- The course is measured again each time that the middle has moved 25 cm, or the ends have swung that far, so smaller noise while standing doesn't change it.
- The course is straight ahead at the start, and after a jump. What came before those, or before a change between forward and reverse, doesn't count. Until there are 2 m to measure, it's measured over what there is, once that's 25 cm.
- The machine has changed between forward and reverse once the boom's middle has come back 25 cm, in a turn too, and in reverse it looks behind it. A slide or a turn on the spot that goes back the other way is no such change, and takes up to 3 m to notice.
- Look-ahead distances, including speed times a delay, are those that the boom's middle travels. On a radius of under 2 m the machine is turning on the spot, and they're measured as if the radius were half the boom's width, if that's more.
- A look-ahead goes round a circle once at most, and ground that a section would pass twice in it counts twice.
- If a section's strip ahead has no cell's centre in it, the cell under the middle of its far end stands for it.

### Timed driving
- When an untimed move or jump ends timed driving, what the gates had still to spread isn't painted.
- A gate's spell of spreading is whatever time its two delays leave, even where on and off were commanded at one time. Spells that overlap join.
- At a steady speed on a straight run, spreading starts and stops within one move of where an instant gate's would. The slower command stands if the edge that it was given for turns out to be up to half a move further on.
- Where a stretch is too short for the delays, a section spreads as little as it can outside the field, then misses as little as it can, and then doubles as little as it can. That's judged over the ground in view, which reaches past the longer delay by the difference between the two. If early and late are as good, the harm comes after the stretch. If early is better, a section may stop before a ditch or start before fresh ground, or stay off between two narrow ditches.
- Ground ahead that leaves the grid's range counts as outside the field, and its pose is accepted. A length that leaves it from the first pose is refused.
- Speed is that of the boom's middle, in a straight line, so a turn on the spot about the middle is standing. It starts afresh at the beginning and after a jump, and is measured over what there is of the last second.
- The first 25 cm count with the master switch on or off, and sections that are on are judged as usual during them.
- A pose and the master switch may share a time.

### Rounding
- The limits on gaps, standing, false fixes and the 2 m radius allow for the rounding of the numbers given. So do the first 25 cm from the start or a jump, both for the gates' wait and for the course.
