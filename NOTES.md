# Notes

## Open questions
- SPEC.md doesn't say how close "nearly equal" is. Here a rival is nearly equal unless it's at least 12 bits and a third farther away than the best match.
- SPEC.md doesn't name a file format. Here photos are JPEG or PNG, and the wide views are JPEG.

## Rules that must always hold
1. The fast comparison of two signatures gives exactly the distance that counting bit by bit does.
2. A corner with two nearly equal matches, as on repeating tiles, is never used as evidence.
3. Every photo appears in exactly one group or in the unmatched list, even if it can't be read.
4. Shots of different rooms aren't put in one picture, and shots that overlap well are.
5. No file that I already have is changed or removed.
6. The same folder always gives the same groups and the same pictures.
