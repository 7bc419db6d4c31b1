# Notes

## Open questions
None.

## Rules that must always hold
1. The fast comparison of two signatures gives exactly the distance that counting bit by bit does.
2. A corner with two nearly equal matches, as on repeating tiles, is never used as evidence.
3. Every photo appears in exactly one group or in the unmatched list, even if it can't be read.
4. Shots of different rooms aren't put in one picture, and shots that overlap well are. Joining two rooms by mistake is worse than splitting one.
5. No file that I already have is changed or removed.
6. The same folder always gives the same groups and the same pictures, on any number of cores.
7. Renaming my photos never changes which ones are put together.
8. Rooms that are plainly painted different colors never share a picture because of a door that they both have.
9. A damaged file never stops the rest of the folder from being sorted.
10. Every pixel of a listing view comes from a photo of that group. There's never an uncovered edge, corner or hole, at any size.
11. Asking for listing views never changes which photos are put together, and every group still gets its view.
12. A single shows all of its own photo, and nothing of any other.
13. Every single that the report calls saved is in OUT, under that name and at that size.
14. When each shot is rightly joined to the next, things that look alike never put one wall on top of another.
15. A photo that was cut short is never used, with or without zeros in place of what it lost.
16. Adding smaller copies of my photos never lowers a view's resolution.

## Other rules
- A rival match is nearly equal unless it's at least 12 bits and a third farther away than the best.
- A corner's look-alike in its own photo counts as a second match.
- Two photos are joined if at least 12 separate spots agree on one motion, and 85% of the texture and 70% of all the detail in their overlap is in both. A detail may have shifted by up to a tenth of the photo sideways, and a twenty-fifth up or down.
- Two photos whose overlap shows different paint are neither joined nor listed under "Thin overlap". The matched spots show how exposure and white balance changed. Paint differs if, after that, its red, green and blue are 3% out of step, or its brightness is a fifth off. With 30 spots or more above the bottom third of the photo, the change may follow a camera's tone curve. A faint color may be two shades off. A quarter of the plain area may differ, for furniture that has shifted, if in one photo or the other it has the color of something that both show.
- An overlap doesn't count if most of its plain area is burnt to white in one photo and tinted in the other.
- An overlap with under 30 spots may be just a door, so it only counts if a fifth of its plain area is the same paint, in a tint other than the door's. It doesn't count if its spots are burnt out. So a door alone doesn't join shots of a white or gray room.
- A logo or a date stamp is whatever stays in its place in two photos while the room around it doesn't. It counts neither for their overlap nor against it. So does one thing of about 1% of the photo that stands by itself and has most of the spots that stay in place.
- An overlap with 4 to 11 spots is reported as too thin, unless the two photos ended up in one group anyway.
- A join with under 20 spots, or under 15% of a photo, gets a warning, unless firmer joins connect the same photos.
- Rooms are numbered in the order of their first files' names, and a room's photos are listed from left to right.
- Subfolders, pipes, devices and hidden files that aren't pictures are ignored. Any other file that can't be read is unmatched, with the reason. So is a link that leads out of the folder.
- A photo can't be read if it's over 500 megapixels, 65,535 pixels a side or 4 GiB. A JPEG whose scans send more than a valid one's could is damaged.
- A JPEG with no end marker is read if all of its picture is there. Zeros at its end only count as picture if every one is needed, and there are at most two or they stand for blank blocks.
- A photo is turned upright by its Exif tag, the first if a JPEG has several. Transparency and color profiles are ignored, and a view has no metadata.
- Without `--listing`, photos are bent onto a cylinder when that fits their matches clearly better, so straight lines may curve.
- A view has the resolution of its photos that have the most pixels, unless that would pass JPEG's 65,500 pixels a side, or four times the photos' pixels. A listing view is held to those limits before it's cropped.
- A smaller photo counts for far less in a blend, so one of half the width shows only where no larger one does. A smaller copy is placed exactly on its original.
- Without `--listing`, a view isn't cropped, and what no photo covers is black. A full circle is unrolled, so its two ends show the same wall.
- A listing view is an upright cylinder if a camera that turned on the spot fits the matches clearly better than one that moved along a wall. Otherwise it's flat. A cylinder ends 60 degrees above and below the horizon.
- Plain vertical edges overrule how the camera was held, if that leaves at least half of the shots within 10 degrees of level from side to side and 35 up or down. A flat listing view is leveled by each shot's own edges if those explain why the shots are turned differently.
- A join that would lay photos of different things over each other still groups its photos, but doesn't place them or close a circle, unless nothing else holds the group together. Of two joins that can't both be right, the wider and more exact is preferred. A loop of joins that's plainly short of a full turn is cut at the least convincing one.
- Nor does a join place its photos if it contradicts stronger ones in any other way.
- A listing view is cut to the largest level rectangle that its photos cover, to within 2%, and is never more than one turn wide. A photo is "mostly cropped out" if under half of its own pixels are in that.
- A listing view is a full circle, exactly one turn wide, if its joins and a covered level band both go all the way round, however thin that band is. It's cut halfway between the middle of the photo whose name sorts first and that of the next one to its left.
- `--max-side` shrinks a listing view after it's cropped, and never enlarges one.
- If a photo changes during a run, its room's view or its single isn't saved.
- A single isn't saved if its name is taken in OUT: by a file that was already there, by a view, or by a single that's listed before it. OUT's disk decides whether names that differ only in case are the same.
- A single that's over 65,500 pixels a side is shrunk to that, as a view is.
- A single keeps a character that the report can't print, which the report shows as �.
- A hidden photo's single is hidden too. That of `.den` is `.jpg`.
