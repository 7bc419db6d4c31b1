// Draws logos of up to 1% of a photo onto shoots of made-up rooms, and checks that they change no
// group. This is a script because it's too slow unless it's optimized.
import parallel
import random
import /src/pictures { Picture, mix, to_pixel }
import /src/shoot { Photo, Shoot }
import /src/surveys { Survey }
import ./checks { check }
import ./rooms { Paint, Room, Shot }

// A stamp is made of squares of `grain` pixels, and `inked` is the share of them that are drawn.
table Style | grain: Int | inked: F64 | opacity: F32 | is_one_color: Bool {
  busy      | 6          | 1.0        | 1.0          | false
  lettering | 3          | 0.4        | 1.0          | true
  clear     | 9          | 0.5        | 0.6          | true
  solid     | 9          | 1.0        | 1.0          | true
}

// The seed chooses its style and its shape, and which corner or side it's 20 pixels in from.
fn stamped(take photo: Picture, seed: Int) -> Picture {
  var rng = random.new(seed)
  style = Style.all[seed % Style.all.size]
  height = rng.between(18, 90)
  width = 5400 / height
  left = 20 + rng.below(3) * (photo.width() - width - 40) / 2
  top = 20 + rng.below(2) * (photo.height() - height - 40)
  for y in 0..height {
    for x in 0..width {
      var square = random.new((seed * 1000 + y / style.grain) * 1000 + x / style.grain)
      if not square.chance(style.inked) { continue }
      ink: List<u8> = if style.is_one_color { [255, 120, 0] } else { square.bytes(3) }
      at = (top + y) * photo.width() + left + x
      photo.red.pixels[at] = inked(photo.red.pixels[at], ink[0], style)
      photo.green.pixels[at] = inked(photo.green.pixels[at], ink[1], style)
      photo.blue.pixels[at] = inked(photo.blue.pixels[at], ink[2], style)
    }
  }

  photo
}

fn inked(shade: u8, ink: u8, style: Style) -> u8 {
  to_pixel(mix(F32(shade), F32(ink), style.opacity))
}

fn groups_of(photos: [Picture]) -> List<List<Size>> {
  surveyed = parallel.map(photos, each => Photo { name: "", reading: :surveyed(Survey(each)) })
  Shoot(surveyed).rooms.groups
}

fn check_groups(name: Str, photos: [Picture], expected: [List<Size>]) {
  check(groups_of(photos) == expected, "{expected} of {name}")
  for seed in 0..12 {
    found = groups_of(photos.map(each => stamped(each, seed)))
    check(found == expected, "{expected} of {name} with stamp {seed}, but got {found}")
  }
}

fn swing_in(scene: Room, first: Shot) -> List<Picture> {
  parallel.filled_by(4, i => scene.photograph(Shot {
    ..first,
    yaw: first.yaw + 36.0 * F64(i),
    width: 900,
  }))
}

// Cuts a photo down to sixteen by nine.
fn widescreen(photo: Picture) -> Picture {
  var cut = Picture.blank(900, 506)
  for y in 0..506 {
    cut.red.row(y).copy_from(photo.red.row(y + 47))
    cut.green.row(y).copy_from(photo.green.row(y + 47))
    cut.blue.row(y).copy_from(photo.blue.row(y + 47))
  }

  cut
}

fn check_rooms_stay_whole() {
  for seed, paint in [Paint.green, :cream, :blue] {
    var photos =
      swing_in(rooms.furnished(13 + seed, paint), Shot { yaw: 0.0, pitch: 4.0 * F64(seed) })
    if seed == 0 { photos[1] = widescreen(photos[1]) }
    if seed == 1 { photos[3] = photos[2] }
    check_groups("a {paint.name} room", photos, [[0, 1, 2, 3]])
  }
}

// The rooms have the same paint, and so little in them that the stamp is most of what there is.
fn check_rooms_stay_apart() {
  photos = parallel.filled_by(8, seed => {
    scene = rooms.empty(seed, :green)
    bare = Room { ..scene, fixtures: if seed < 6 { [] } else { scene.fixtures } }
    bare.photograph(Shot { yaw: 90.0 * F64(seed), field: [40.0, 74.0][seed % 2], width: 900 })
  })

  check_groups("bare rooms", photos, [])
}

fn main() {
  check_rooms_stay_apart()
  check_rooms_stay_whole()
}
