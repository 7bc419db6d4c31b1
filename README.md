# One Wide Room Picture

`wideroom` takes an unsorted folder of overlapping photos, works out which belong to the same room, and blends each room into one wide view. It also says where the overlap was too thin.

    stet build -o tmp/wideroom
    tmp/wideroom PHOTOS OUT

It reads the JPEG and PNG files in the folder PHOTOS, saves room-1.jpg, room-2.jpg and so on in OUT, and prints a report like this:

    room-1.jpg, 588 x 240
      a.jpg
      c.jpg

    Unmatched
      b.jpg: its overlap is too thin

    Thin overlap
      a.jpg (left) and b.jpg (right) share 16%, with 9 matching spots: not joined, as that takes 12
      a.jpg (right) and c.jpg (left) share 16%, with 17 matching spots: joined, but check the seam

It won't start if OUT already has views in it. The exit code is 0 if all went well, even with photos unmatched, 1 if some file couldn't be read as a photo, 2 if it couldn't start, and 3 if a view or the report couldn't be written.

For the best views, keep the camera level, turn it on the spot or move it along a wall, and overlap each shot by a third or more. It can be hand-held, though near furniture may then blur at a seam. A camera that's tilted up or down gives a view that arches.

## How it works
| Step | In src/ |
|-|-|
| Find about 2,000 corners in each photo, and give each 256 bits of brightness comparisons | corners |
| Compare every signature with every other, 16 at a time, and keep the clear matches | signatures, matching |
| Find the shift, turn and scale that most matches agree on | consensus, lens |
| Check that the overlap shows the same paint and the same detail | overlaps, paint, likeness |
| Group the photos | grouping, shoot |
| Place them, even out their exposure, and blend them | layout, exposure, canvas |

On four cores with AVX-512, 48 photos of 24 megapixels took 25 s and 1.1 GB. Comparing takes time in proportion to the square of the number of photos, and 384 small ones took 45 s. Two signatures are compared in 0.6 ns, or 2.7 ns with only AVX2.

## What's proved
- The vector code's distance between two signatures is exactly the number of bits in which they differ.
- A corner that has two nearly equal matches in the other photo is never among the evidence. That the clear matches are all found, that later steps use only those, and the search for look-alikes within one photo are only tested.
- The grouping puts every photo in exactly one group or in the unmatched list, and a group has at least two photos. Listing the folder and printing the report are only tested.
- Whether two photos overlap, and in how many spots, doesn't depend on which one's name sorts first. That the groups then come out the same under any names is only tested.
- The program only lists and reads files, makes folders, and saves under names that are free. As it runs, it's also confined to the two folders that it's given.

## What's only tested
- Finding corners and motions, telling rooms apart by their paint and their detail, the warnings of thin overlap, blending, and getting the same result each time. All of that is tested on made-up rooms, and none on real photos.
- Reading JPEG, against libjpeg's pixels, and reading PNG and writing JPEG. The readers are tested on damaged files, but aren't proved never to panic.

## Limits
- Rooms with the same door and the same paint can't always be told apart, and nor can any two whose overlapping parts really look the same.
- An overlap that shows only bare wall or a plain door may be missed.
- A large change of exposure or white balance can be taken for other paint, and split a room, if the overlap has little detail or is burnt out. Lock both on the camera if you can.
- Near furniture that hides much of an overlap's detail in one shot can split a room too.
- On a tiled wall, a stray corner that shows on only one tile can still be matched, but a join takes twelve that agree.
