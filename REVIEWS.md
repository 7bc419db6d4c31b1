# Reviews

## 2027-01-08, at d626e3a
Two bugs, both in views. None was found in singles. All the photos were made up.

### What was tried
- **Views:** 500 odd groups, 150 circles, 120 short swings and 60 rows along a wall; twelve rooms in one folder; copies, close-ups, portraits, a whole sphere, 24 megapixels, and 120 shots of one room. Nothing panicked, no listing view had a black pixel, and the slowest run took 7 s.
- **Singles:** all eight Exif turns at sizes from 1 x 1 to 65500 x 9, with and without `--max-side`, and 372 kinds of JPEG against libjpeg's pixels. Each showed its whole photo.
- **Files:** odd, long and clashing names; links; OUT in or the same as PHOTOS; two runs into one OUT; photos cut short, or replaced or removed during a run; a full disk for the report. No file was overwritten, and each failure was reported.
- **Not tried:** photos near 500 megapixels, color profiles, black-and-white shoots, and other processors.

### Bug 1. One crooked shot can warp a small room's listing view
**Input.** `--listing` on two photos from test/rooms.stet: `furnished(3, :green)`, with `Shot { yaw: 0.0, width: 900 }` and `Shot { yaw: 8.0, roll: 15.0, width: 900 }`. That's a level shot and a crooked retake, of a door and two paintings.

**Right answer.** An upright view of about 770 x 480, as a roll of 10 gives. README.md says that a listing view is upright, and that the room's vertical edges show which way is up. Where they can't, it says that shots facing within 15 degrees of one way are taken to be level on average.

**What it did.** It saved 1395 x 459 and exited with 0. The view is a stretched strip from under the ceiling, with the door's sides leaning by 15 to 45 degrees. Both photos are listed as "mostly cropped out". Of seeds 1 to 4, two fail at a roll of 15, and three at 30.

It can also happen with no sign in the report. Seed 5, with the second shot at `yaw: 15.0, roll: 10.0`, gives 874 x 817 with the bookcase and the window leaning together by over 10 degrees. A roll of 8 gives an upright 902 x 441. A crooked shot among three level ones that swing 60 degrees did no harm.

### Bug 2. Small copies beside the originals shrink the view, with no warning
**Input.** The four photos in test/photos/listing/level, and a copy of each that's 400 pixels wide, as when web exports are kept in the same folder. `--listing --singles --max-side 400` on each photo by itself makes such a copy.

**Right answer.** About 1948 x 504 with `--listing` and 2029 x 600 without, as the originals alone give. They cover the whole view. NOTES.md says that a view has its photos' resolution, and neither of its exceptions applies.

**What it did.** It saved 858 x 227 and 903 x 268, and exited with 0. With one copy fewer, the listing view is 1900 x 516. Three shots of 6000 x 4000 with copies of 1200 x 800 gave 1976 x 649 in place of 10000 x 3199.

### For the owner to decide
README.md or NOTES.md names each of these gaps. Each was seen, and could hurt.

1. **Should a transparent PNG's single be put on white?** Transparency is ignored, so a floor plan of black lines on clear black pixels is saved as a wholly black picture. The report just says "saved as plan.jpg".
2. **Should hidden pictures be left out?** `.trashed-1-x.jpg`, as a phone names a deleted photo, is blended into its room's view. One that matches nothing is saved as a hidden single.
3. **Should a door alone join rooms of the same paint?** Four empty green rooms (`empty(1..4, :green)`, a shot every 36 degrees) gave one view with shots of all four, against rule 4 of NOTES.md. The only warning is "check the seam".
4. **Should the report warn of rows shot without `--listing`?** README.md says that a tilted camera's view arches. Two rows, 15 degrees up and down over half a turn, also tear apart, and show some paintings twice. With `--listing` they gave a view of the expected size.
5. **Should the report warn of exposure brackets?** Three brackets of three shots gave two "rooms". One has the overexposed shots, and the other is a dim mix of the rest.
6. **Should a lens's distortion be allowed for in closing a circle?** Ten tripod shots at 20 mm, each joined to the next all the way round, weren't headed as a full circle in three rooms of three with 7% of barrel distortion at the corners. At 5%, one of three wasn't.
7. **Should steep shots stay flat when little of them is within 60 degrees of the horizon?** Seven shots of a ceiling gave a "full circle" of 3767 x 84, and three of a floor gave 46 x 37. Every photo was listed as "mostly cropped out".
