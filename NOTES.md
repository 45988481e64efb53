# Notes

## Open questions about the spec
- **What should a section do at the boundary?** The spec only switches it off over treated ground. Fertilizer in a ditch is a harm too, so a section is also off when more than a chosen share of the ground ahead (half, by default) is outside the field, and always when all of it is. The treated share is a share of the field's ground alone.
- **What is "the ground ahead"?** The stream has no times, so the caller gives it in metres. It's the strip that the section would sweep if the machine held its present course, including its turn.
- **Are "missed and doubled areas" amounts or places?** Both are reported.

## Rules that must always hold
1. Consecutive strips, and the strips of neighbouring sections, meet with no gap and no false overlap.
2. All the ground that a section sweeps while it's on is painted, even in a tight turn, and no other ground is.
3. A section switches off when the treated share of the ground ahead exceeds the chosen limit. It stays on over fresh ground inside the field.
4. Untreated, once-treated and repeatedly treated cells always add up to the field's total, and each count agrees with the map.
5. Every missed or doubled cell is reported in exactly one patch.
6. A position that's refused changes nothing.
