# Reviews

Bugs 1 to 5 have been fixed. The owner has settled questions 1 to 12 as the program has them, and they're among README.md's limits.

## 2027-01-08, at d626e3a
Two bugs, both in views. None was found in singles. All the photos were made up.

### What was tried
- **Views:** 500 odd groups, 150 circles, 120 short swings and 60 rows along a wall; twelve rooms in one folder; copies, close-ups, portraits, a whole sphere, 24 megapixels, and 120 shots of one room. Nothing panicked, no listing view had a black pixel, and the slowest run took 7 s.
- **Singles:** all eight Exif turns at sizes from 1 x 1 to 65500 x 9, with and without `--max-side`, and 372 kinds of JPEG against libjpeg's pixels. Each showed its whole photo.
- **Files:** odd, long and clashing names; links; OUT in or the same as PHOTOS; two runs into one OUT; photos cut short, or replaced or removed during a run; a full disk for the report. No file was overwritten, and each failure was reported.
- **Not tried:** photos near 500 megapixels, color profiles, black-and-white shoots, and other processors.

### Bug 1. One crooked shot can warp a small room's listing view
**Input.** `--listing` on two photos from test/rooms.stet: `furnished(3, :green)`, with `Shot { yaw: 0.0, width: 900 }` and `Shot { yaw: 8.0, roll: 15.0, width: 900 }`. That's a level shot and a crooked retake, of a door and two paintings.

**Right answer.** An upright view of about 770 x 480, as a roll of 10 gives. README.md says that a listing view is upright, and that the room's vertical edges show which way is up. Where they can't, it says that shots facing within 15 degrees of one way are taken to be level on average.

**What it did.** It saved 1395 x 459 and exited with 0. The view is a stretched strip from under the ceiling, with the door's sides leaning by 15 to 45 degrees. Both photos are listed as "mostly cropped out". Of seeds 1 to 4, two fail at a roll of 15, and three at 30.

It can also happen with no sign in the report. Seed 5, with the second shot at `yaw: 15.0, roll: 10.0`, gives 874 x 817 with the bookcase and the window leaning together by over 10 degrees. A roll of 8 gives an upright 902 x 441. A crooked shot among three level ones that swing 60 degrees did no harm.

### Bug 2. Small copies beside the originals shrink the view, with no warning
**Input.** The four photos in test/photos/listing/level, and a copy of each that's 400 pixels wide, as when web exports are kept in the same folder. `--listing --singles --max-side 400` on each photo by itself makes such a copy.

**Right answer.** About 1948 x 504 with `--listing` and 2029 x 600 without, as the originals alone give. They cover the whole view. NOTES.md says that a view has its photos' resolution, and neither of its exceptions applies.

**What it did.** It saved 858 x 227 and 903 x 268, and exited with 0. With one copy fewer, the listing view is 1900 x 516. Three shots of 6000 x 4000 with copies of 1200 x 800 gave 1976 x 649 in place of 10000 x 3199.

### For the owner to decide
README.md or NOTES.md names each of these gaps. Each was seen, and could hurt.

1. **Should a transparent PNG's single be put on white?** Transparency is ignored, so a floor plan of black lines on clear black pixels is saved as a wholly black picture. The report just says "saved as plan.jpg".
2. **Should hidden pictures be left out?** `.trashed-1-x.jpg`, as a phone names a deleted photo, is blended into its room's view. One that matches nothing is saved as a hidden single.
3. **Should a door alone join rooms of the same paint?** Four empty green rooms (`empty(1..4, :green)`, a shot every 36 degrees) gave one view with shots of all four, against rule 4 of NOTES.md. The only warning is "check the seam".
4. **Should the report warn of rows shot without `--listing`?** README.md says that a tilted camera's view arches. Two rows, 15 degrees up and down over half a turn, also tear apart, and show some paintings twice. With `--listing` they gave a view of the expected size.
5. **Should the report warn of exposure brackets?** Three brackets of three shots gave two "rooms". One has the overexposed shots, and the other is a dim mix of the rest.
6. **Should a lens's distortion be allowed for in closing a circle?** Ten tripod shots at 20 mm, each joined to the next all the way round, weren't headed as a full circle in three rooms of three with 7% of barrel distortion at the corners. At 5%, one of three wasn't.
7. **Should steep shots stay flat when little of them is within 60 degrees of the horizon?** Seven shots of a ceiling gave a "full circle" of 3767 x 84, and three of a floor gave 46 x 37. Every photo was listed as "mostly cropped out".

## 2027-01-08, second review, at 132a7ca
Three more bugs. The code hasn't changed since the review above, so its findings stand too. All the photos were made up.

### What was tried
- **Look-alikes:** 54 circles of rooms with the same door or print more than once; patterned wallpaper; logos, date stamps, banners and white borders on every photo. No logo or banner joined two different rooms.
- **Shoots:** black-and-white photos, white rooms, changing exposure, two standpoints, tilted and angled rows along a wall, and a view put back among its own photos. Eighty renamings changed no view's sides by more than about 1%.
- **Files:** JPEGs with zeroed sectors or tails, and one with a profile's segment and a second picture appended.
- **The largest photos:** two JPEGs of 497 megapixels were stitched in about 4 s and 100 MB. One of exactly 500 is read, and one a column wider is refused. The slowest was a single of 500 that its Exif tag turns, at 15 s and 2.9 GB. Nothing panicked.
- **Without AVX-512,** under valgrind, three folders gave the same reports and the same bytes.
- **Not tried:** real photos, PNGs near 500 megapixels, and processors without AVX2.

### Bug 3. Matching doors in one room fold its view over itself, with no warning
**Input.** From test/rooms.stet, `furnished(13, :green)` with both of its `:door` fixtures made `:stained_door`. Take twelve level tripod shots, `Shot { yaw: 30.0 * F64(i), width: 900 }`, as 00.jpg to 11.jpg, and run `--listing`.

**Right answer.** A full circle of about 3752 x 579, listed from 00 to 11, as that room gives with `:oak_door`. Each shot shares over half with the next, and each of those twelve pairs is firmly joined when it's run alone. NOTES.md says that joins and a band that go all the way round make a full circle. README.md's limits on doors are only about joining different rooms.

**What it did.** It saved 2892 x 522, not a full circle, listed 02 03 04 05 06 10 07 11 08 00 09 01, and exited with 0. The view has one door in place of two. One stretch of wall is painted over another, so paintings and cabinets show through each other. It folds without `--listing` too.

Of seeds 1 to 20, sixteen have several doors. Five of those fold with stained doors (7, 12, 13, 17 and 18), one with oak doors, and none with plain ones. The oak one, seed 18, is the hardest to notice: it's headed `3368 x 570, full circle` and looks nearly right, but shows three of the room's four doors. The same print hung on two walls folded three rooms of three.

### Bug 4. A small logo or a date stamp splits rooms
**Input.** The three photos in test/photos/listing/wall, each with the same logo: 80 x 40 pixels of black and white 10-pixel squares, 20 pixels in from the bottom right. That's 0.6% of a photo. They were saved again at quality 92.

**Right answer.** One view of c, b and a, as they give when saved again with no logo. Rule 4 of NOTES.md says that shots that overlap well are put together, and the logo hides hardly any of the room. NOTES.md's shares of texture and detail may allow this, but README.md has no such limit, and a test in src/overlaps.tests says that a watermark "doesn't hide the real overlap".

**What it did.** It saved no view, listed all three as "no overlap was found" with nothing under "Thin overlap", and exited with 0. That logo breaks test/photos/listing/circle into three rooms and three unmatched photos. An orange date stamp of 140 x 18 pixels splits that circle in two. A busy logo of 180 x 90 left all 32 photos of six test folders unmatched.

### Bug 5. A half-copied JPEG is saved as a good single
**Input.** A JPEG that has its full length but ends in zeros, as an interrupted copy can leave it. For a small one, keep the first 1200 bytes of test/samples/444.jpg and pad them with zeros to its own 1824. Run `--listing --singles`.

**Right answer.** "it's damaged or cut short", no single, and exit 1, as those 1200 bytes give without the zeros. Rule 12 of NOTES.md says that a single shows all of its photo.

**What it did.** It reported `saved as z.jpg, 37 x 29` and exited with 0. It does the same at full size. test/photos/singles/house/study.jpg, with four shades of noise added, saved at quality 98 and zeroed from halfway, gave a single whose lower half is one flat color. libjpeg warns "Premature end of JPEG file" of that input. Copies of that photo with 3.4 bits a pixel or more were accepted, and those with 3.0 or fewer were refused. At 24 megapixels, 3.4 bits is a file of 10 MB.

### For the owner to decide
Each of these was seen, and could hurt. The numbers go on from the review above.

8. **Should `--listing` straighten tilted shots along a wall, or warn of them?** README.md says that they "stay flat", but names arching only for views without `--listing`. Seven shots a meter apart, 2.5 m from a wall and 10 degrees down, gave an arched view whose end bookcases lean by about 15 degrees. It's plain at 5 degrees down too. Seven level shots angled 15 degrees along a wall left five "mostly cropped out".
9. **Should colors be converted when a photo has a profile?** A single is the same bytes with or without a profile's segment, and has none itself. So an Adobe RGB or Display P3 photo would be shown duller than it is, and the report doesn't say so.
10. **Should a panorama in PHOTOS be kept out of the views?** test/photos/listing/circle with its own listing view added gave 4224 x 575 in place of a full circle, with leaning doors, doubled edges and no warning.
11. **Should two copies of one shot still count as a single?** They become room-1.jpg, so the shot loses its name in OUT.
12. **Should thin overlaps be listed in black-and-white photos and white rooms?** In gray, test/photos/listing/handheld becomes two rooms with nothing under "Thin overlap". An overlap that was listed as thin in a green room wasn't listed once the room was painted white.
