# Notes

## Open questions about the spec
- **What should a section do at the boundary?** The spec only switches it off over treated ground. Fertilizer in a ditch is a harm too, so a section is also off when more than a chosen share of the ground ahead (half, by default) is outside the field, and always when all of it is. The treated share is a share of the field's ground alone.
- **What is "the ground ahead"?** The stream has no times, so the caller gives it in metres. It's the strip that the section would sweep if the machine held its present course, including its turn.
- **Are "missed and doubled areas" amounts or places?** Both are reported.
- **Who smooths the poses?** The caller does. Jitter in the heading reads as a turn, so one end of the boom looks back at its own trail and switches off. With a 36 m boom and a pose every 30 cm, 0.2 degrees of jitter misses next to nothing, and 0.5 degrees misses 2% of a straight pass. The alternative is to believe a turn only once it's been measured twice, which would notice real turns 25 cm later.
- **Is 50 cm too long to notice a change of direction?** Until then the look-ahead points the old way, so pulling out of a corner after backing in can miss that much. The alternative is for the caller to say which way the machine is going.
- **Does ground that a section will pass twice count once or twice in its treated share?** Twice, as its fertilizer would. That affects the section nearest the pivot of a tight turn, whose counts can be an eighth too high in a 3 m look-ahead, and nearly double in a whole circle. Counting it once would slow the look-ahead in turns.
- **Is a stray doubled cell at the pivot of a very slow turn acceptable?** Corners are rounded to 1024ths of a cell, so a part of the boom that moves less than that between poses can seem to step back. At a tenth of a degree for each pose, about one right-angled turn in 50 doubles one cell. Finer corners would make it rarer, but need 128-bit arithmetic or a smaller largest field.

## Rules that must always hold
1. Consecutive strips, and the strips of neighbouring sections, meet with no gap and no false overlap, beyond the rounding that's described above.
2. All the ground that a section sweeps while it's on is painted, even in a tight turn, and no other ground is.
3. A section switches off when the treated share of the ground ahead exceeds the chosen limit. It stays on over fresh ground inside the field.
4. Untreated, once-treated and repeatedly treated cells always add up to the field's total, and each count agrees with the map.
5. Every missed or doubled cell is reported in exactly one patch.
6. Bad input fails with a `Problem`, and a call that's refused changes nothing. The exception is a `Percent` out of range, which panics where the caller makes it.

## Other rules
- A turn of 180 degrees between two poses, give or take a millionth, is taken to be clockwise.
- An arc is painted to within a sixteenth of a cell.
- The course is measured again each time that the boom's middle has moved 25 cm, or its ends have swung that far, so smaller noise while standing doesn't change it. After a change of direction it can lag by up to 50 cm. It's straight ahead at the start, and after `jump_to`.
- A machine that's reversing looks behind it.
- Look-ahead distances are those that the boom's middle travels. On a radius of under 2 m the machine is turning on the spot, and they're measured as if the radius were half the boom's width, if that's more. A look-ahead goes round a circle once at most.
- If a section's strip ahead has no cell's centre in it, the cell under the middle of its far end stands for it.
- Every move is painted as it's given. Noise while standing with sections on shows as a doubled line, and so would a false jump of the position.
- Where a boundary crosses or overlaps itself, all the ground that it winds around is in the field.
- A `min_area` that's NaN is refused, and a negative one leaves no patch out.
- Patches of equal size are listed from south to north, and then from west to east.
