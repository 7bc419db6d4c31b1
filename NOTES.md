# Notes

## Open questions
- SPEC.md doesn't say how close "nearly equal" is. Here a rival is nearly equal unless it's at least 12 bits and a third farther away than the best match.
- SPEC.md doesn't name a file format. Here photos are JPEG or PNG, and the wide views are JPEG.
- SPEC.md asks for a shift, turn and scale, which can't line up shots from a camera that swings on a tripod. So the photos are first bent onto a cylinder, when that fits the matches clearly better. Straight lines then curve. Is that wanted, or should views always stay flat?
- Joining two rooms by mistake is taken to be worse than splitting one. The limits below were set on made-up rooms, and should be checked against a real shoot.

## Rules that must always hold
1. The fast comparison of two signatures gives exactly the distance that counting bit by bit does.
2. A corner with two nearly equal matches, as on repeating tiles, is never used as evidence.
3. Every photo appears in exactly one group or in the unmatched list, even if it can't be read.
4. Shots of different rooms aren't put in one picture, and shots that overlap well are.
5. No file that I already have is changed or removed.
6. The same folder always gives the same groups and the same pictures.
7. Renaming my photos never changes which ones are put together.

## Other rules
- A corner's look-alike in its own photo counts as a second match.
- Two photos are joined if at least 12 separate spots agree on one motion, and 85% of the detail in their overlap looks the same.
- An overlap with 4 to 11 spots is reported as too thin, unless the two photos ended up in one group anyway.
- A join with under 20 spots, or under 15% of a photo, gets a warning, unless firmer joins connect the same photos.
- Rooms are numbered in the order of their first files' names, and a room's photos are listed from left to right.
- Subfolders, pipes, devices and hidden files that aren't pictures are ignored. Any other file that can't be read is unmatched, with the reason. So is a link that leads out of the folder.
- A photo is turned upright by its Exif tag. Transparency and color profiles are ignored, and a view has no metadata.
- A view has its photos' resolution, unless that would pass JPEG's 65,500 pixels a side, or four times the photos' pixels. It isn't cropped, and what no photo covers is black.
- A full circle is unrolled, so its two ends show the same wall.
- If a photo changes during a run, its room's view isn't saved.
