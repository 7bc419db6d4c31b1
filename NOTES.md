# Notes

## Open questions
- How different is "plainly different" paint? The limits below keep the ticket's closest pair, cream and peach, apart. They were all set on made-up rooms, and should be checked against a real shoot.
- Should an overlap that shows no paint ever join? It does if it has 30 spots, as a bookcase must. But then a patterned door can break rule 8, when the walls are out of the overlap, or are a sliver of the door's own white, or are burnt out. Comparing the walls outside the overlap helps little, and in a trial under mixed lighting it split 13 good pairs of 30.
- Should exposure brackets be merged? They're blended like any other shots, so an overexposed one turns the walls gray.
- Is 500 megapixels the right limit for a photo? The spec gives none, but without one a small file can use up the memory. A lower one would suit a small machine better.

## Rules that must always hold
1. The fast comparison of two signatures gives exactly the distance that counting bit by bit does.
2. A corner with two nearly equal matches, as on repeating tiles, is never used as evidence.
3. Every photo appears in exactly one group or in the unmatched list, even if it can't be read.
4. Shots of different rooms aren't put in one picture, and shots that overlap well are. Joining two rooms by mistake is worse than splitting one.
5. No file that I already have is changed or removed.
6. The same folder always gives the same groups and the same pictures, on any number of cores.
7. Renaming my photos never changes which ones are put together.
8. Rooms that are plainly painted different colors never share a picture because of a door that they both have.
9. A damaged file never stops the rest of the folder from being sorted.

## Other rules
- A rival match is nearly equal unless it's at least 12 bits and a third farther away than the best.
- A corner's look-alike in its own photo counts as a second match.
- Two photos are joined if at least 12 separate spots agree on one motion, and 85% of the texture and 70% of all the detail in their overlap is in both. A detail may have shifted by up to a tenth of the photo sideways, and a twenty-fifth up or down.
- Two photos whose overlap shows different paint are neither joined nor listed under "Thin overlap". The matched spots show how exposure and white balance changed. Paint differs if, after that, its red, green and blue are 3% out of step, or its brightness is a fifth off. With 30 spots or more above the bottom third of the photo, the change may follow a camera's tone curve. A faint color may be two shades off. A quarter of the plain area may differ, for furniture that has shifted, if in one photo or the other it has the color of something that both show.
- An overlap doesn't count if most of its plain area is burnt to white in one photo and tinted in the other.
- An overlap with under 30 spots may be just a door, so it only counts if a fifth of its plain area is the same paint, in a tint other than the door's. It doesn't count if its spots are burnt out. So a door alone doesn't join shots of a white or gray room.
- An overlap with 4 to 11 spots is reported as too thin, unless the two photos ended up in one group anyway.
- A join with under 20 spots, or under 15% of a photo, gets a warning, unless firmer joins connect the same photos.
- Rooms are numbered in the order of their first files' names, and a room's photos are listed from left to right.
- Subfolders, pipes, devices and hidden files that aren't pictures are ignored. Any other file that can't be read is unmatched, with the reason. So is a link that leads out of the folder.
- A photo can't be read if it's over 500 megapixels, 65,535 pixels a side or 4 GiB. A JPEG whose scans send more than a valid one's could is damaged.
- A photo is turned upright by its Exif tag, the first if a JPEG has several. Transparency and color profiles are ignored, and a view has no metadata.
- Photos are bent onto a cylinder when that fits their matches clearly better, so straight lines may curve.
- A view has its photos' resolution, unless that would pass JPEG's 65,500 pixels a side, or four times the photos' pixels. It isn't cropped, and what no photo covers is black.
- A full circle is unrolled, so its two ends show the same wall.
- If a photo changes during a run, its room's view isn't saved.
