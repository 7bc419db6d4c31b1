# One Wide Room Picture

`wideroom` is for a real estate photographer who comes back with an unsorted folder of overlapping shots. It works out which shots belong to the same room, blends each room into one wide view, and says where the overlap was too thin.

## Try it
Build the program in the project's folder with `stet build -o tmp/wideroom`. It takes a folder of JPEG or PNG photos, PHOTOS, and a folder for the views, OUT. This example has three shots of one room, and one each of three others:

    $ tmp/wideroom test/photos/singles/house tmp/views
    room-1.jpg, 1610 x 600
      a.jpg
      b.jpg
      c.jpg

    Unmatched
      den.PNG: no overlap was found
      hall.2.jpeg: no overlap was found
      study.jpg: no overlap was found

The view is now in tmp/views/room-1.jpg, at the resolution of its largest photos. The report gives each view's size and its photos from left to right, and then says why each other file is in no view. If two shots barely overlap, a last section, "Thin overlap", says where, and marks them as either "not joined" or "joined, but check the seam".

The program won't start if OUT already has views in it, so choose a new folder for each run. It exits with 0 if all went well, even with photos unmatched, with 1 if a file couldn't be read as a photo, with 2 if it couldn't start, and with 3 if a picture or the report couldn't be written.

For the best views, keep the camera level, turn it on the spot or move it along a wall, and overlap each shot by a third or more. Lock the exposure and the white balance if you can.

## Pictures for a listing
A plain view shows the whole of every photo, so it has black edges. Three options make pictures that are ready to publish:

    $ tmp/wideroom --listing --singles --max-side 800 test/photos/singles/house tmp/listing
    room-1.jpg, 800 x 242
      a.jpg
      b.jpg
      c.jpg

    Unmatched
      den.PNG: no overlap was found; saved as den.jpg, 600 x 400
      hall.2.jpeg: no overlap was found; saved as hall.2.jpg, 533 x 800
      study.jpg: no overlap was found; saved as study.jpg, 800 x 534

- `--listing` crops each view to the largest level rectangle that its photos cover, and lists a photo as "mostly cropped out" if under half of it is left. If the camera was turned on the spot, the view is made upright too, even from tilted shots in several rows. If the shots join up and cover a level band all the way round, it's headed "full circle", is exactly one turn wide, and has ends that meet. The other two options need this one.
- `--singles` also saves each unmatched photo whole, as a JPEG of the same name, which is called a single. If one can't be saved, as when its name is taken in OUT, the report says why and the rest still are.
- `--max-side N` shrinks each picture whose longer side is over N pixels. N is from 100 to 65500.

## Limits
The likeliest come first. A "spot" is a detail that's matched in two photos, and it takes twelve that agree to join them.

### A view has a blurred seam, an arch or a lean
- Near furniture may blur at a seam if the camera is hand-held.
- Without `--listing`, a camera that's tilted up or down gives a view that arches, and several rows of shots can tear apart and show things twice. Tilted shots along a wall arch even with `--listing`. The report warns of neither the arch nor the tear.
- Retakes that face exactly the same way stay flat with `--listing`, so they keep their tilt.
- `--listing` tells turning from moving by which fits better, and shots along a wall stay flat. Two unsteady ones can pass for a slight turn. Turned shots stay flat if their lens is very long, or if they show nothing within 60 degrees of the horizon.
- Shots that all face within 15 degrees of one way, and show no straight vertical edge, are taken to be level on average.
- Edges that lean by a degree or two, such as crooked frames, can tip a listing view by about that much if the room shows few true verticals.
- A crooked shot can tip a listing view if it's rolled by over 30 degrees, if the shots are also tilted by 25 degrees or more, or if the room shows no plain verticals.

### A room is split, or a circle isn't closed
- A hand-held circle often misses a join, and then isn't closed.
- An overlap that shows only bare wall or a plain door may be missed. So may one where near furniture hides much of the detail in one shot.
- A large change of exposure or white balance can be taken for other paint, if the overlap has little detail or is burnt out.
- In white rooms and black-and-white photos, an overlap with under 30 spots is neither joined nor listed as thin.
- A lens's own distortion isn't corrected, and 5% of it or more can keep a circle from closing.
- A logo or a date stamp stays in the view, and hides what's under it, which an overlap with few spots may need. It's otherwise harmless if it takes up to 1% of each photo, at the same size and place. A larger one can split a room, as one of 10% did.
- Two takes of one shot aren't joined if their only detail is one thing as small as a logo.

### Different rooms are put together
- "Thin overlap" can pair photos of different rooms. In a set of empty rooms, half of its lines did.
- A door alone can join rooms that have the same door and the same paint, with no more warning than "check the seam". Any two rooms whose overlapping parts really look the same can be joined.
- A patterned door can join furnished rooms whose paints are only similar, with no warning. Twelve pale rooms with the same oak door gave five views.
- A patterned door, or a window with the same view, can even join rooms of plainly different paint if the overlap hides that. It may show no wall, or only a sliver that in one room is the door's own white, or walls that are burnt out.
- A logo of over 1% can join bare rooms of the same paint, as one of 3% did.
- On a tiled wall, a stray corner that shows on only one tile can be matched, though that's just one spot.

### A view loses part of the room, or is too wide
- A camera that's held out in front seems to turn farther than it does, so a hand-held listing view can be a tenth or so too wide.
- Shots that are angled along a wall may be mostly cropped out.
- An upright view ends 60 degrees above and below the horizon, so steep shots of a ceiling or a floor give only a sliver.
- Like doors or prints in one room are told apart by what the shots beside them show. The view may still be folded, and show one door for both, if there's only bare wall between them, if a stretch of wall repeats, or if a shot isn't rightly joined to the next.

### The colors are wrong
- Color profiles are dropped without converting, so an Adobe RGB or Display P3 photo comes out duller.
- Exposure brackets aren't merged, and an overexposed one turns a view's walls gray or starts a second "room", with no warning. Use one shot of each.
- Transparency is ignored, so a floor plan of black lines on clear black pixels is saved wholly black.

### A file isn't treated as you'd expect
- If OUT is PHOTOS, the views are saved among the photos.
- A panorama or an earlier view in PHOTOS is used like any photo, and can spoil its room's view. Hidden pictures, such as a phone's `.trashed-1-x.jpg`, are used too.
- Two copies of one shot are a group, so they're saved as a room's view and not as a single.
- A JPEG that has lost its end marker is refused if its own data ends in a zero and more zeros follow, since it may have lost more. Zeros in the middle of one that has its marker aren't always noticed.

### A run is slow, or runs out of memory
On four cores with AVX-512, 60 JPEGs of 24 megapixels take 3.3 s and 145 MB, and 400 of 2 megapixels take 6.6 s and 205 MB. With only AVX2 they take 5.5 s and 22 s, and an older x86 processor may be much slower.

- `--listing` costs about the same, but `--max-side` can take a third longer, and at 100 up to 1.8 times the memory. Sixty singles of 24 megapixels add two or three seconds, or 0.6 s each if they're PNGs.
- The time grows with the square of the number of photos, and most of all if they overlap: 120 shots of one wall take over half a minute. Matching doors add about 0.05 s to a room of 12 shots, and 13 s to one of 120.
- PNGs, progressive JPEGs and photos that their Exif tag turns are decoded whole, so six of 24 megapixels take about 500 MB. One of near 500 megapixels takes from 1.5 GB to several, and each core may be reading one. Running out of memory ends the whole run.

## What's proved
These hold for every folder. Apart from the one about reading a file, they're about runs that finish, so they don't rule out a crash. Each corner of a photo has a signature of 256 bits, and two corners match if their signatures are close.

- The fast comparison gives exactly the number of bits in which two signatures differ.
- A corner with two nearly equal matches is never used as evidence. Nor is one that has a look-alike in its own photo, among the corners found at the same scale.
- Two corners that have no such look-alike count as evidence whenever they're each other's clear best match and differ in at most 64 bits. Those on a logo or a date stamp are then set aside.
- Every pair of photos that could be read is compared, and two share a group just when a chain of joins connects them. The order of the photos makes no difference to that.
- The report lists every file that was found exactly once, under its group's view or under "Unmatched", though "Thin overlap" may name it again. Only a file whose name starts with a dot can be left out. A run that sorts a folder and exits with 0 or 1 has printed the report.
- One view is planned for each group, from all of its photos and no others, though a listing view's crop may cut one out. The crop is chosen from pixels that were counted as covered by a photo.
- The size that's worked out for `--max-side` is never larger. A longer side that was over N becomes exactly N, and the other keeps its proportion to the nearest pixel.
- When singles are made, just the unmatched photos that could be read get one. Each is planned from its own photo alone, with no bending or brightening, and only counts as saved once its file has been written under its name.
- Reading a JPEG or a PNG never crashes or loops forever, whatever is in the file, though it can take long or run out of memory.
- No photo that's opened is over 500 megapixels or 65,535 pixels a side, and no file over 4 GiB is read whole.
- No file that you already have is changed or removed.
- The clock and the system's random numbers are only used in saving a file.

## What's checked as it runs
The program is confined to the two folders that it's given. If a photo changes during a run, its room's view or its single isn't saved. An index or a sum that isn't proved safe is checked, and one that failed would end the whole run.

## What's only tested
Everything else is only tested, and all of the test photos are drawn, so none of it has been tried on real ones. The tests check that:

- the folder's files are found, and a photo is read the same under any name;
- good files give the right pixels, which for a JPEG are libjpeg's, and a video isn't read whole;
- a JPEG with too many scans is refused, and so is a file that was cut short, even if zeros make up its length;
- corners, signatures and motions are found, the right pairs are joined so that a group is really one room, and thin overlaps get their warnings;
- a logo neither splits nor joins rooms, look-alikes don't fold a view, and smaller copies neither shrink nor blur one;
- a picture that the report calls saved is in OUT, with the right pixels and size;
- a listing view is upright and smoothly shrunk, and its seams and a circle's ends meet;
- covered pixels are rightly counted and cut, so that a crop has no black edge or hole, is nearly the largest, and has the right photos "mostly cropped out";
- `--singles` turns singles on, and their names, their lines in the report and the exit codes are right;
- the report and the views are the same each time, on up to six numbers of cores from 1 to 16;
- the steps after the reading don't crash on pictures of odd shapes, or on damaged files that still decode;
- the fast code gives exactly the corners, motions, likeness, pixels and bytes that the plain versions in test/plain/ do.

[AGENTS.md](AGENTS.md) is a guide to the code, and [NOTES.md](NOTES.md) has the finer rules.
