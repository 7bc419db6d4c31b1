stet 55 sha384:26ddffcae810c9e652173bd82c143449b901fbec22662ef3d37be99e9c436ea6b13803723d2f2c6d0cbd96cded67af8a

// All that this program may access. If its code needs more, stet check says what to add.
limits src/main.stet
  may read $1
  may edit $2
  only src/main may use files

// This script makes photos in its own empty folder, and runs the built program on them.
limits test/whole_house.stet
  may edit .
  may run $PROGRAM *
  only test/whole_house may use files

// So does this one.
limits test/any_cores.stet
  may edit .
  may run $PROGRAM *
  only test/any_cores may use files

// And this one.
limits test/odd_photos.stet
  may edit .
  may run $PROGRAM *
  only test/odd_photos may use files

// And this one.
limits test/listing_views.stet
  may edit .
  may run $PROGRAM *
  only test/listing_views, test/unpacking may use files

// And this one.
limits test/single_shots.stet
  may edit .
  may run $PROGRAM *
  only test/single_shots, test/unpacking may use files

// And this one.
limits test/tricky_shoots.stet
  may edit .
  may run $PROGRAM *
  only test/tricky_shoots, test/unpacking may use files
