# Notes

## Rules that must always hold
1. The fast comparison of two signatures gives exactly the distance that counting bit by bit does.
2. A corner with two nearly equal matches, as on repeating tiles, is never used as evidence.
3. Every photo appears in exactly one group or in the unmatched list, even if it can't be read. A damaged file never stops the rest of the folder from being sorted.
4. Shots that overlap well are put in one picture, and shots of different rooms aren't. A door that two rooms both have never joins them if they're plainly painted different colors. Joining two rooms by mistake is worse than splitting one.
5. No file that I already have is changed or removed.
6. The same folder always gives the same groups and the same pictures, on any number of cores.
7. Neither renaming my photos nor asking for listing views changes which ones are put together, and every group gets its view.
8. Every pixel of a listing view comes from a photo of that group. There's never an uncovered edge, corner or hole, at any size.
9. A single shows all of its own photo, and nothing of any other. If the report calls it saved, it's in OUT, under that name and at that size.
10. When each shot is rightly joined to the next, things that look alike never put one wall on top of another.
11. A photo that was cut short is never used, with or without zeros in place of what it lost.
12. Adding smaller copies of my photos never lowers a view's resolution.

## Other rules

### Reading the folder
- Subfolders, pipes, devices and hidden files that aren't pictures are ignored. A link that leads out of the folder is listed as unreadable, and so is a photo that's over the sizes in README.md.
- A JPEG whose scans send more than a valid one's could is damaged.
- A JPEG with no end marker is read if all of its picture is there. Zeros at its end only count as picture if every one is needed, and there are at most two or they stand for blank blocks.
- A photo is turned upright by its Exif tag, the first if a JPEG has several.

### Joining photos
- A rival match is nearly equal unless it's at least 12 bits and a third farther away than the best.
- Two photos are joined if at least 12 separate spots agree on one motion, and 85% of the texture and 70% of all the detail in their overlap is in both. A detail may have shifted by up to a tenth of the photo sideways, and a twenty-fifth up or down.
- Two photos whose overlap shows different paint are neither joined nor listed under "Thin overlap". The matched spots show how exposure and white balance changed. Paint differs if, after that, its red, green and blue are 3% out of step, or its brightness is a fifth off. With 30 spots or more above the bottom third of the photo, the change may follow a camera's tone curve. A faint color may be two shades off. A quarter of the plain area may differ, for furniture that has shifted, if in one photo or the other it has the color of something that both show.
- An overlap doesn't count if most of its plain area is burnt to white in one photo and tinted in the other.
- An overlap with under 30 spots may be just a door, so it only counts if a fifth of its plain area is the same paint, in a tint other than the door's. It doesn't count if its spots are burnt out. So a door alone doesn't join shots of a white or gray room.
- A logo or a date stamp is whatever stays in its place in two photos while the room around it doesn't. So is one thing of about 1% of the photo that stands by itself and has most of the spots that stay in place. It counts neither for their overlap nor against it.
- An overlap with 4 to 11 spots is reported as too thin, unless the two photos ended up in one group anyway.
- A join with under 20 spots, or under 15% of a photo, gets a warning, unless firmer joins connect the same photos.

### Views
- Rooms are numbered in the order of their first files' names.
- A view or a single has no metadata.
- Without `--listing`, photos are bent onto a cylinder when that fits their matches clearly better, so straight lines may curve. A full circle is unrolled, so its two ends show the same wall.
- A view is made smaller if it would pass JPEG's 65,500 pixels a side, or four times its photos' pixels. A listing view is held to those limits before it's cropped, and a single is held to the first.
- A smaller photo counts for far less in a blend, so one of half the width shows only where no larger one does. A smaller copy is placed exactly on its original.
- A join that would lay photos of different things over each other still groups its photos, but doesn't place them or close a circle, unless nothing else holds the group together. Of two joins that can't both be right, the wider and more exact is preferred. A loop of joins that's plainly short of a full turn is cut at the least convincing one. Nor does a join place its photos if it contradicts stronger ones in any other way.

### Listing views
- A listing view is an upright cylinder if a camera that turned on the spot fits the matches clearly better than one that moved along a wall. It then has its photos' resolution at the horizon.
- Plain vertical edges overrule how the camera was held, if that leaves at least half of the shots within 10 degrees of level from side to side and 35 up or down. A flat listing view is leveled by each shot's own edges if those explain why the shots are turned differently.
- The crop is within 2% of the largest that there could be, and is never more than one turn wide. `--max-side` shrinks the view after that.
- A full circle's covered band may be ever so thin. The circle is cut halfway between the middle of the photo whose name sorts first and that of the next one to its left, so that photo is listed first.

### Singles
- The views are saved first, and then the singles in the report's order, so the first to want a name gets it. OUT's disk decides whether names that differ only in case are the same.
- In a single's name, `.jpg` replaces everything from the last dot on, or is added if there's no dot. So a hidden photo's single is hidden too, and that of `.den` is `.jpg`.
- A single's name keeps a character that the report can't print, which the report shows as �.
