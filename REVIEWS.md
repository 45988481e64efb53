# Reviews

## 2027-01-07, after no-spread zones
One bug was found. Everything below was seen through the built package, from a caller that isn't committed.

### Bug: in timed driving, jitter within README.md's limits switches a section off beside a boundary or an earlier pass
**Input.** The field is the rectangle from (0, 0) to (200, 1000), in 10 cm cells. The boom is 36 m, in 12 even sections. Timed driving begins at (18, 10) with heading 0 at time 0, so the boom's left end runs along the boundary, and the master switch goes on then. Both delays are 2 s, the length is 2 m, both limits are 50, the top speed is 15 m/s and the longest gap is 2 s. Pose k, from 1 to 600, is at (18, 10 + 0.8 k) at k / 10 s. Its heading is 0 up to k = 20, and then +1 degree for an even k and -1 for an odd one.

**Right answer.** Every section is on at every pose, and nothing is missed. The boom is over fresh ground inside the field all the way. README.md allows 1 degree with a length of 2 m, and says to use that row for timed driving, with no limit on delay or speed. NOTES.md's rule 7 says that such jitter switches no section off.

**What it did.** A section is commanded off at 288 of the 600 poses, and 525 m2 under the boom is missed between y = 70 and 270.
- It's the same at x = 54, beside a pass that was treated along x = 18. Nearly every real pass lies beside one or the other.
- With 72 sections, both delays at 1.24 s, a length of 1 m and half a degree, it's 288 poses again, and 56 m2. With opening at 0.46 s instead, nothing is missed, but the command chatters just as often.
- No section goes off in any of these at x = 100, with open ground on both sides, nor in untimed driving with no skip. Nor does one with README.md's example delays, which shut in 0.46 s.

### For the owner to decide
These follow the rules as written, but could hurt a user. Unless it says otherwise, each has the 12 sections above, and the settings, speed and ten poses a second of README.md's timed example.
1. **A small zone is spread over, and nothing shows it.** A zone of 3 m by 3 m that lies evenly across two sections switches neither off, though it was marked 90 m ahead. Nor does one of 1.5 m within a section. Neither exceeds the default `outside_limit`, and what lands there isn't recorded. With the limit at 0 the sections do go off. README.md offers zones for nests, and doesn't warn of this. Should a zone always switch a section off?
2. **Switching the master off can be refused.** After a pose at 10 s, `set_master(false, 9.99)` fails with `bad_time`, and the next pose commands every section on. A switch and a receiver whose messages arrive out of order would do that. Should off always be accepted?
3. **A standing machine can be commanded on.** Just after `begin_timed`, with 2 cm of noise at 20 poses a second, it was in 134 of 200 tries. With opening at 0.46 s and shutting at 1.24 s, that spreads on one spot for 0.8 s or more, and the map showed nothing. A machine that stops while its poses come further apart than `longest_gap` stayed on for all of the minute that was tried.
4. **One false heading is painted.** A single pose with a heading of 170 degrees on a pass north isn't a false fix. The map then shows 953 m2 as doubled, and sections go off at 23 poses over ground that was really fresh. Should there be a top rate of turn?
5. **Jitter costs metres on entering the field.** With random jitter of up to half a degree, the left section's command flickered in 76 of 200 entries. It missed over 1 m in 27 of them, and 4 m at worst, against under 10 cm with no jitter. With 2 cm of noise and no jitter there was no flicker at 10 or 20 poses a second, but there was in 58 of 200 entries at 100.
6. **Commands are late while the machine speeds up.** From rest at 1 m/s2, starting 10 m before the edge, it misses the field's first 1.2 m. With the delays swapped, it spreads 1.2 m beyond the far edge. README.md's advice to back up before moving off gives no distance: leaving at once at 5 m/s from 10 m back still missed 0.7 m.
7. **A zone erases what was spread in it,** as NOTES.md already asks. One zone took a job from 360 m2 doubled to none.

### Tried, and right
- README.md's three examples print what it says.
- 8,500 random straight timed passes over bands and ditches, at UTM coordinates and any heading, forward and in reverse, with delays up to 10 s and 1 to 50 poses a second, some of them uneven or lost. Over long stretches every change came within a move and a cell of an instant gate's. Over short ones, nothing was spread in a ditch beyond that.
- Whole circles on radii from 0 to 40 m, in 2 to 5,000 moves, treat and double the areas that geometry gives, to within 0.1%.
- A boundary of a million corners with 20,000 holes is laid out in 0.3 s. Marking those holes as zones instead, each twice and both ways round, takes 0.1 s and gives the same totals and patches. A zone equal to the boundary is refused.

### What's called proved
In a scratch copy, four slips were made at once, and every claim was still proved: each timed leg swept no ground, the last timed pose was never updated, `drive_to` returned all off whatever the gates were told, and every look-ahead under 1 km was refused. README.md now says that those jobs are only tested.
