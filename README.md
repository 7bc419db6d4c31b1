# One Wide Room Picture

`wideroom` takes an unsorted folder of overlapping photos, works out which belong to the same room, and blends each room into one wide view. It also says where the overlap was too thin.

    stet build -o tmp/wideroom
    tmp/wideroom PHOTOS OUT
    tmp/wideroom --listing [--singles] [--max-side N] PHOTOS OUT

It reads the JPEG and PNG files in the folder PHOTOS, saves room-1.jpg, room-2.jpg and so on in OUT, and prints a report like this:

    room-1.jpg, 588 x 240
      a.jpg
      c.jpg

    Unmatched
      b.jpg: its overlap is too thin

    Thin overlap
      a.jpg (left) and b.jpg (right) share 16%, with 9 matching spots: not joined, as that takes 12
      a.jpg (right) and c.jpg (left) share 16%, with 17 matching spots: joined, but check the seam

It won't start if OUT already has views in it. The exit code is 0 if all went well, even with photos unmatched, 1 if some file couldn't be read as a photo, 2 if it couldn't start, and 3 if a view, a single or the report couldn't be written.

For the best views, keep the camera level, turn it on the spot or move it along a wall, and overlap each shot by a third or more. It can be hand-held, though near furniture may then blur at a seam. Without `--listing`, a view has black edges, and a camera that's tilted up or down gives one that arches.

A door or a print may be in a room twice, and the photos may have a small logo or a date stamp, which stays in the view. If a room's photos differ in size, its view has the resolution of the largest, and smaller copies don't blur it. A JPEG that was cut short is refused, even if zeros make up its length.

## Views for a listing
`--listing` saves finished views of the same groups, under the same names.

- **Upright.** If the camera was turned on the spot, the view is an upright cylinder with its photos' resolution at the horizon. The shots may be tilted, and in several rows. Anything over 60 degrees above or below the horizon is left out. Shots along a wall stay flat.
- **Cropped.** The view is cut to the largest level rectangle that the photos wholly cover, to within 2%. A photo with under half of it inside is listed as `e.jpg: mostly cropped out`.
- **Full circles.** If the joins and a covered level band go all the way round, the view is exactly one turn wide and its ends meet. It's headed like `room-1.jpg, 3770 x 583, full circle`, and the photo whose name sorts first is listed first.
- **Size.** `--max-side N` smoothly shrinks a view whose longer side is over N, and never enlarges one. N is from 100 to 65500. A heading gives the saved size.

Which way is up comes from how the camera swung, and from the room's straight vertical edges, which overrule a crooked shot. Where neither settles it, as when the shots all face within 15 degrees of one way and show no such edge, **the shots are taken to be level on average.**

## Single shots
With `--listing --singles`, each unmatched photo that could be read is saved in OUT too, as a JPEG with no metadata. It's the whole photo, turned by its Exif tag, and `--max-side` shrinks it as it does a view. It keeps its name, with `.jpg` in place of everything from the last dot on, or added if there's no dot.

    Unmatched
      den.PNG: no overlap was found; saved as den.jpg, 600 x 400
      den.jpg: no overlap was found; wasn't saved: OUT/den.jpg: it already exists

A single never replaces a file. The views are saved first, and then the singles in the report's order. If one can't be saved, because its name is taken or for any other reason, the rest still are, and the run exits with 3.

## How it works
| Step | In src/ |
|-|-|
| Read each photo, and shrink it as it's decoded | formats/, resizing |
| Find about 2,000 corners in each photo, and give each 256 bits of brightness comparisons | peaks, corners |
| Compare signatures 32 at a time, by a rough count of bits that rules out most pairs. Measure the corners that are left against every signature in full, and keep the clear matches | shortlist, signatures, matching |
| Find any logo or date stamp that two photos share, and leave it out | stamp_finding, sketches, stamps |
| Find the shift, turn and scale that most matches agree on | consensus, lens |
| Check that the overlap shows the same paint and the same detail | overlaps, carrying, paint, likeness |
| Group the photos | grouping, shoot |
| Pin small copies to their originals, and leave out joins that would fold the view | copies, trust, bearings |
| Place them and even out their exposure | layout, exposure |
| For a listing, find where each photo points and which way is down | rig, adjusting, cameras, plumb, edges |
| Put them on an upright cylinder, and crop it | listing, cylinder, coverage, cropping |
| Make an unmatched photo a view of its own | singles |
| Read them again, and blend and save the view a tile at a time | canvas, brush, patches, strips, shrinking |

These times are for made-up rooms, on four cores:

| Folder | With AVX-512 | With only AVX2 | Memory |
|-|-|-|-|
| 60 JPEGs of 6000 x 4000 and 3 MB, in 10 rooms | 3.3 s | 5.5 s | 145 MB |
| 400 JPEGs of 1728 x 1152, in 80 rooms | 6.6 s | 22 s | 205 MB |

With `--listing`, 60 photos of 24 megapixels take about the same time and memory. With `--max-side` too, they took up to a third longer, and at N = 100 up to 1.8 times the memory.

A room whose joins contradict each other, as matching doors make them, takes longer: about 0.05 s more for 12 shots, and 13 s more for 120.

Singles are made one at a time. Sixty from JPEGs of 24 megapixels add two or three seconds and hardly any memory. A PNG of that size adds about 0.6 s.

Comparing takes time in proportion to the square of the number of photos, and a pair that overlaps takes far longer than one that doesn't: 120 shots of one wall take over half a minute. PNGs, progressive JPEGs and photos that their Exif tag turns are decoded whole, so six of 24 megapixels take about 500 MB. An x86 processor from before AVX2 has no fused multiply-add, and may be much slower.

## What's proved
Two gaps run through this list. Apart from the rule about reading a file, it's about runs that finish, so it doesn't rule out a crash. And it's about what a picture is planned to hold: **that the saved file has the right pixels and size is only tested.**

Matching
- **Distances are exact.** The fast code gives just the number of bits in which two signatures differ.
- **A corner with two nearly equal matches is never used as evidence.** Nor is one that has a look-alike in its own photo, among all the corners found at the same scale. Finding the corners and giving each its signature are only tested.
- **No clear match is missed.** Two corners count as evidence whenever they're each other's clear best match, differ in at most 64 bits and have no such look-alike. Those on a logo or a date stamp are then set aside, and telling which they are is only tested.

Grouping
- **Two photos share a group just when a chain of joins connects them,** and every pair that could be read is compared. Whether a pair is rightly joined, and so whether a group is really one room, is only tested.
- **Renaming photos never changes which are put together.** What's proved is that their order makes no difference. That a photo is read the same under any name is only tested.
- **The report lists every file exactly once,** under its group's view or under "Unmatched", though "Thin overlap" may name it again. Only a file whose name starts with a dot can be left out. A run that sorts a folder and exits with 0 or 1 has printed the report. Finding the folder's files is only tested.

Views and singles
- **Each group is given one view, of all its photos and no others,** with or without `--listing`. A listing view's crop may still cut a photo out. That a view which the report calls saved is in OUT is only tested.
- **A listing view's crop is chosen from pixels that were counted as covered by a photo.** The counting and the cutting are only tested, so it isn't proved that a view has no black edge or hole. Nor is it proved that the crop is nearly the largest.
- **The size that's worked out for `--max-side` is right.** It's never larger. A longer side that was over N becomes exactly N, and the other keeps its proportion to the nearest pixel.
- **When singles are made, just the unmatched photos that could be read get one.** Each is planned from its own photo alone, with no bending or brightening. That `--singles` turns this on, and the rule for a single's name, are only tested.
- **A single only counts as saved once its file has been written under its name.** That it's written in OUT, the words of its line in the report and the exit code are only tested.

Files
- **Reading a JPEG or a PNG never crashes or loops forever,** whatever is in the file. It can still take long or run out of memory, and the steps after the reading aren't covered.
- **No photo that's opened is over 500 megapixels,** or 65,535 pixels a side, and no file over 4 GiB is read whole. That a video isn't read whole, and that a JPEG with too many scans is refused, are only tested.
- **No file that you already have is changed or removed.** The program only lists and reads files, makes folders, and saves under names that are free.
- **The clock and the system's random numbers are only used in saving a file.**

## What's checked as it runs
- It's confined to the two folders that it's given.
- A photo's checksum has to be the same at its second reading, or its room's view or its single isn't saved.
- Outside the readers, an index or a sum that isn't proved safe is checked. One that failed would end the whole run.

## What's only tested
- Finding corners and motions, telling rooms apart by their paint and their detail, the warnings of thin overlap, and blending. All of that is tested on made-up rooms, and none on real photos.
- That look-alikes don't fold a view, that a logo neither splits nor joins rooms, and that smaller copies neither shrink nor blur a view.
- That a file which was cut short is refused, with or without zeros in place of what it lost.
- That a listing view is upright, that its seams and a circle's ends meet, that it's shrunk smoothly, and which photos are mostly cropped out.
- That the report and the views are the same each time, and on any number of cores. Six numbers from 1 to 16 are tried, and fewer with `--listing`. Singles are only compared with what a plain writer makes of their photos.
- That the steps after the reading don't panic, on pictures of odd shapes and on damaged files that still decode.
- That the fast code gives exactly what the plain versions in test/plain/ do: the same corners, motions and likeness, the same pixels from a JPEG, and the same bytes in a view.
- That good files are accepted and give the right pixels: reading JPEG, against libjpeg's pixels, and reading PNG and writing JPEG.

## Limits
- Rooms with the same door and the same paint can't always be told apart, so a door alone can join them, with no more warning than "check the seam". Nor can any two whose overlapping parts really look the same.
- A patterned door, or a window with the same view, can still join rooms of different paint if the overlap hides that: when it shows no wall, or only a sliver that in one room is the door's own white, or walls that are burnt out.
- Within a room, look-alikes are told apart by what the shots beside them show. Where the photos can't settle it, as with only bare wall between two like doors, or a stretch of wall that repeats, the view may still be folded there and show one door for both. So it may if a shot isn't rightly joined to the next.
- A logo or a date stamp of up to 1% of the picture is allowed for, if it's the same size and in the same place on each photo. A larger one can split a room, or join bare rooms of the same paint: one of 3% joined such rooms, and one of 10% also lost joins. Even a small one hides what's under it, which an overlap with few spots may need.
- Two takes of one shot aren't joined if their only detail is one thing as small as a logo.
- `--listing` tells turning from moving by which fits the matches better. Two unsteady shots along a wall can pass for a slight turn. Turned shots stay flat if their lens is very long, or if they show nothing within 60 degrees of the horizon.
- Edges that lean by a degree or two, such as crooked frames, can tip a listing view by about that much if the room shows few true verticals. A lens's own distortion isn't corrected, and 5% of it or more can keep a circle from closing.
- A crooked shot can still tip a listing view if it's rolled by over 30 degrees, if the shots are also tilted by 25 degrees or more, or if the room shows no plain verticals.
- Tilted shots along a wall arch even with `--listing`, and shots that are angled along it may be mostly cropped out. Without `--listing`, several rows of shots can tear apart and show things twice. The report warns of neither the arch nor the tear.
- Steep shots of a ceiling or a floor give only the sliver that's within 60 degrees of the horizon.
- A camera that's held out in front seems to turn farther than it does, so a hand-held listing view can be a tenth or so too wide.
- An overlap that shows only bare wall or a plain door may be missed.
- A large change of exposure or white balance can be taken for other paint, and split a room, if the overlap has little detail or is burnt out. Lock both on the camera if you can.
- In black-and-white photos and white rooms, an overlap with under 30 matching spots is neither joined nor listed as thin.
- Exposure brackets aren't merged, and an overexposed one turns a view's walls gray or starts a second "room", with no warning. Use one shot of each.
- Transparency is ignored, so a floor plan of black lines on clear black pixels is saved wholly black.
- Color profiles are dropped without converting, so an Adobe RGB or Display P3 photo comes out duller.
- Hidden pictures, such as a phone's `.trashed-1-x.jpg`, are used like any others.
- So is a panorama or an earlier view in PHOTOS, which can spoil its room's view.
- Two copies of one shot are a group, so they're saved as a room's view and not as a single.
- A JPEG that has lost its end marker is refused if its own data ends in a zero and more zeros follow, since it may have lost more. Zeros in the middle of one that has its marker aren't always noticed.
- Near furniture that hides much of an overlap's detail in one shot can split a room too.
- On a tiled wall, a stray corner that shows on only one tile can still be matched, but a join takes twelve that agree.
- A PNG or a progressive JPEG of near 500 megapixels takes from 1.5 GB to several, and each core may be reading one. Running out of memory ends the whole run.
