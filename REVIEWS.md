# Reviews

## 2027-01-07, after no-spread zones
One bug was found. Everything below was seen through the built package, from a caller that isn't committed.

### Bug: in timed driving, jitter within README.md's limits switches a section off beside a boundary or an earlier pass
**Input.** The field is the rectangle from (0, 0) to (200, 1000), in 10 cm cells. The boom is 36 m, in 12 even sections. Timed driving begins at (18, 10) with heading 0 at time 0, so the boom's left end runs along the boundary, and the master switch goes on then. Both delays are 2 s, the length is 2 m, both limits are 50, the top speed is 15 m/s and the longest gap is 2 s. Pose k, from 1 to 600, is at (18, 10 + 0.8 k) at k / 10 s. Its heading is 0 up to k = 20, and then +1 degree for an even k and -1 for an odd one.

**Right answer.** Every section is on at every pose, and nothing is missed. The boom is over fresh ground inside the field all the way. README.md allows 1 degree with a length of 2 m, and says to use that row for timed driving, with no limit on delay or speed. NOTES.md's rule 7 says that such jitter switches no section off.

**What it did.** A section is commanded off at 288 of the 600 poses, and 525 m2 under the boom is missed between y = 70 and 270.
- It's the same at x = 54, beside a pass that was treated along x = 18. Nearly every real pass lies beside one or the other.
- With 72 sections, both delays at 1.24 s, a length of 1 m and half a degree, it's 288 poses again, and 56 m2. With opening at 0.46 s instead, nothing is missed, but the command chatters just as often.
- No section goes off in any of these at x = 100, with open ground on both sides, nor in untimed driving with no skip. Nor does one with README.md's example delays, which shut in 0.46 s.

### For the owner to decide
These follow the rules as written, but could hurt a user. Unless it says otherwise, each has the 12 sections above, and the settings, speed and ten poses a second of README.md's timed example.
1. **A small zone is spread over, and nothing shows it.** A zone of 3 m by 3 m that lies evenly across two sections switches neither off, though it was marked 90 m ahead. Nor does one of 1.5 m within a section. Neither exceeds the default `outside_limit`, and what lands there isn't recorded. With the limit at 0 the sections do go off. README.md offers zones for nests, and doesn't warn of this. Should a zone always switch a section off?
2. **Switching the master off can be refused.** After a pose at 10 s, `set_master(false, 9.99)` fails with `bad_time`, and the next pose commands every section on. A switch and a receiver whose messages arrive out of order would do that. Should off always be accepted?
3. **A standing machine can be commanded on.** Just after `begin_timed`, with 2 cm of noise at 20 poses a second, it was in 134 of 200 tries. With opening at 0.46 s and shutting at 1.24 s, that spreads on one spot for 0.8 s or more, and the map showed nothing. A machine that stops while its poses come further apart than `longest_gap` stayed on for all of the minute that was tried.
4. **One false heading is painted.** A single pose with a heading of 170 degrees on a pass north isn't a false fix. The map then shows 953 m2 as doubled, and sections go off at 23 poses over ground that was really fresh. Should there be a top rate of turn?
5. **Jitter costs metres on entering the field.** With random jitter of up to half a degree, the left section's command flickered in 76 of 200 entries. It missed over 1 m in 27 of them, and 4 m at worst, against under 10 cm with no jitter. With 2 cm of noise and no jitter there was no flicker at 10 or 20 poses a second, but there was in 58 of 200 entries at 100.
6. **Commands are late while the machine speeds up.** From rest at 1 m/s2, starting 10 m before the edge, it misses the field's first 1.2 m. With the delays swapped, it spreads 1.2 m beyond the far edge. README.md's advice to back up before moving off gives no distance: leaving at once at 5 m/s from 10 m back still missed 0.7 m.
7. **A zone erases what was spread in it,** as NOTES.md already asks. One zone took a job from 360 m2 doubled to none.

### Tried, and right
- README.md's three examples print what it says.
- 8,500 random straight timed passes over bands and ditches, at UTM coordinates and any heading, forward and in reverse, with delays up to 10 s and 1 to 50 poses a second, some of them uneven or lost. Over long stretches every change came within a move and a cell of an instant gate's. Over short ones, nothing was spread in a ditch beyond that.
- Whole circles on radii from 0 to 40 m, in 2 to 5,000 moves, treat and double the areas that geometry gives, to within 0.1%.
- A boundary of a million corners with 20,000 holes is laid out in 0.3 s. Marking those holes as zones instead, each twice and both ways round, takes 0.1 s and gives the same totals and patches. A zone equal to the boundary is refused.

### What's called proved
In a scratch copy, four slips were made at once, and every claim was still proved: each timed leg swept no ground, the last timed pose was never updated, `drive_to` returned all off whatever the gates were told, and every look-ahead under 1 km was refused. README.md now says that those jobs are only tested.

## 2027-01-07, a second look
One small bug was found, and the one above is still open. This review looked at turns, reversing, slanted edges, shares near a limit, bad signals and patches, through the built package, from a caller that isn't committed.

### Bug: on a radius of exactly 2 m, the look-ahead flips between two lengths
**Input.** The field is the rectangle from (0, 0) to (100, 200), in 10 cm cells. The boom is 36 m, in 12 even sections. Pose k is at (50 - 2 cos(k / 20), 100 + 2 sin(k / 20)), with a heading of k / 20 radians, given in degrees. That's a steady right turn in moves of 10 cm. Start at pose 0, move to each pose up to 125 with every section off, and after each ask `ground_ahead` with a length of 1 m.

**Right answer.** From pose 30 on, the left section always has about 2,775 cells ahead. NOTES.md measures a look-ahead at the boom's middle unless the radius is *under* 2 m, so it's half a radian of the ring from 17 m to 20 m. Whichever side 2 m fell on, one steady turn should get one answer.

**What it did.** At 48 of those 96 poses it counts about 310 cells, a ninth of that. The counts begin 304, 313, 2771, 2771, 2773, 308, 308, 2775. Radii of 1.999 m and 2.001 m each give a steady answer.
- Timed commands chatter as a result. Drive the same poses at ten a second, with README.md's timed settings and a zone over the field's east half. The left section's command changes 19 times, against 3 on either of the other radii.
- It takes a radius that's 2 m to within rounding, so a planned or simulated path can meet it, and a receiver's hardly will.

### For the owner to decide
These follow the rules as written, but could hurt a user. The boom and the settings are as in the first list, unless it says otherwise.
1. **A section chatters when its share is near the limit, even with exact poses.** On a pass at a heading of 63 degrees, with the end section 1.45 m over a parallel boundary, 48% of its ground is outside. The count of cells still tops 50% now and then, so its command changes 24 times in 40 s, and 39 m of 180 m along the boundary is missed. At heading 0 it never changes. Of 200 passes at random headings that overlapped an earlier one by up to 3 m, with both delays at 1 s and 2 cm of noise, 14 had a section change over 20 times in 40 s, and 204 times at worst. With 72 sections it was 70 of 200. Should a section need a margin before it switches back?
2. **A false position that ends a gap locks out the true ones, with the gates open.** Going north from (50, 10), no pose comes between 6 s and 8.5 s, and the one at 8.5 s is 100 m too far north. It's taken as a jump, and the next 20 true poses are refused as false fixes. For a zone that starts at y = 62, the off command comes at 10.7 s and not 9.9 s, so the whole boom spreads 3.8 m into it.
3. **Starting in reverse opens the gates.** For the first 25 cm after `begin_timed` the machine counts as moving, but its course is still straight ahead. Backing away from fresh ground at 1 m/s, every section is commanded on for two poses, whether it's treated ground or a zone that lies behind. With README.md's delays that spreads nothing, but with them swapped it doubles 32 m2. README.md advises backing up first. Should nothing be commanded on until there's a course?
4. **One position that's 80 cm out leaves a 4.4 m stripe.** That far ahead is within the top speed's reach, so the next true pose reads as reversing. Every section is commanded off for one pose, and 158 m2 is really missed. At 60 cm nothing happens.
5. **On a radius of under 2 m the commands are late,** as NOTES.md says and README.md doesn't. On 1.9 m at 1 m/s, the outer section opens 1 s after an instant gate would, and shuts 0.4 s after. That's about 10 m missed and 4 m spread outside the field.
6. **A patch of exactly `min_area` can be left out.** With 70 cm cells, a patch of 35 m by 14 m has an area of 489.99999999999994, so `missed_patches(490.0)` is empty. It wasn't seen with cells of 5, 10, 20 or 25 cm.

### Tried, and right
- 2,500 straight timed passes over up to eight bands, with stretches too short for the delays but longer than the look-ahead, about half of them with times near 1,800,000,000. Nothing was missed beyond a move from an instant gate's edge, nor doubled beyond what the delays need.
- Timed passes over boundaries slanted at 20 to 80 degrees to the course switch within a move of an instant gate. At 10 degrees and under, some were up to 4.4 moves out or flickered, since the share then stays near the limit, as in item 1. Steady turns on radii from 2.1 m to 30 m switch within a move.
- 1,500 timed runs and wide turns over fresh ground, with cells from 5 cm to 2 m, 1 to 72 sections, and limits and lengths down to 0. No section went off, and no cell was doubled.
- NOTES.md's rule 8, after 5,000 random routes of turns, slides, spins and reversing, with booms from 0.5 m to 54 m. The numbers of cells ahead and painted next were never more than 4 apart.
- 5,726 patches from wild drives with tangled zones have the sizes, bounds and order of a flood fill over `treatment_at`. 262,144 patches of equal size come in the right order, in under a second.
- Standing for 360,000 poses, with noise up to 1.7 m or any heading, takes no longer for the last pose than for the first.
- The demo runs, and slow/largest_field.stet passes in under 600 MB.
