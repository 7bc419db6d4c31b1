# One Wide Room Picture

`wideroom` takes an unsorted folder of overlapping photos, works out which belong to the same room, and blends each room into one wide view. It also says where the overlap was too thin.

    stet build -o tmp/wideroom
    tmp/wideroom PHOTOS OUT

It reads the JPEG and PNG files in the folder PHOTOS, saves room-1.jpg, room-2.jpg and so on in OUT, and prints a report like this:

    room-1.jpg, 588 x 240
      a.jpg
      c.jpg

    Unmatched
      b.jpg: its overlap is too thin

    Thin overlap
      a.jpg (left) and b.jpg (right) share 16%, with 9 matching spots: not joined, as that takes 12
      a.jpg (right) and c.jpg (left) share 16%, with 17 matching spots: joined, but check the seam

It won't start if OUT already has views in it. The exit code is 0 if all went well, even with photos unmatched, 1 if some file couldn't be read as a photo, 2 if it couldn't start, and 3 if a view or the report couldn't be written.

For the best views, keep the camera level, turn it on the spot or move it along a wall, and overlap each shot by a third or more. It can be hand-held, though near furniture may then blur at a seam. A camera that's tilted up or down gives a view that arches.

## How it works
| Step | In src/ |
|-|-|
| Read each photo, and shrink it as it's decoded | formats/, resizing |
| Find about 2,000 corners in each photo, and give each 256 bits of brightness comparisons | peaks, corners |
| Compare signatures 32 at a time, by a rough count of bits that rules out most pairs. Measure the corners that are left against every signature in full, and keep the clear matches | shortlist, signatures, matching |
| Find the shift, turn and scale that most matches agree on | consensus, lens |
| Check that the overlap shows the same paint and the same detail | overlaps, carrying, paint, likeness |
| Group the photos | grouping, shoot |
| Place them and even out their exposure | layout, exposure |
| Read them again, and blend and save the view a tile at a time | canvas, brush, patches, strips |

These times are for made-up rooms, on four cores:

| Folder | With AVX-512 | With only AVX2 | Memory |
|-|-|-|-|
| 60 JPEGs of 6000 x 4000 and 3 MB, in 10 rooms | 3.3 s | 5.5 s | 145 MB |
| 400 JPEGs of 1728 x 1152, in 80 rooms | 6.6 s | 22 s | 185 MB |

Comparing takes time in proportion to the square of the number of photos. PNGs, progressive JPEGs and photos that their Exif tag turns are decoded whole, so six of 24 megapixels take about 500 MB. An x86 processor from before AVX2 has no fused multiply-add, and may be much slower.

## What's proved
- The vector code's distance between two signatures is exactly the number of bits in which they differ. Every match is measured that way. That the rough count before it never loses a match is only tested.
- A corner that has two nearly equal matches in the other photo is never among the evidence. That the clear matches are all found, that later steps use only those, and the search for look-alikes within one photo are only tested.
- The grouping puts every photo in exactly one group or in the unmatched list, and a group has at least two photos. Listing the folder and printing the report are only tested.
- Whether two photos overlap, and in how many spots, doesn't depend on which one's name sorts first. That the groups then come out the same under any names is only tested.
- The program only lists and reads files, makes folders, and saves under names that are free. As it runs, it's also confined to the two folders that it's given.

## What's only tested
- Finding corners and motions, telling rooms apart by their paint and their detail, the warnings of thin overlap, blending, and getting the same result each time. All of that is tested on made-up rooms, and none on real photos.
- That the fast code gives exactly what the plain versions in test/plain/ do: the same corners, motions and likeness, the same pixels from a JPEG, and the same bytes in a view.
- Reading JPEG, against libjpeg's pixels, and reading PNG and writing JPEG. The readers are tested on damaged files, but aren't proved never to panic.

## Limits
- Rooms with the same door and the same paint can't always be told apart, and nor can any two whose overlapping parts really look the same.
- An overlap that shows only bare wall or a plain door may be missed.
- A large change of exposure or white balance can be taken for other paint, and split a room, if the overlap has little detail or is burnt out. Lock both on the camera if you can.
- Near furniture that hides much of an overlap's detail in one shot can split a room too.
- On a tiled wall, a stray corner that shows on only one tile can still be matched, but a join takes twelve that agree.
