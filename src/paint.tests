import /test/studio { pasted }
import ./geometry { Similarity, Tie }
import ./pictures { to_pixel }

type Rgb = [F32; 3]

const lilac: Rgb = [178.0, 165.0, 185.0]
const cream: Rgb = [185.0, 180.0, 155.0]
const peach: Rgb = [192.0, 178.0, 160.0]
const white: Rgb = [190.0, 190.0, 188.0]
const gray: Rgb = [130.0, 130.0, 129.0]

fn filled(width: Size, height: Size, color: Rgb) -> Picture {
  var picture = Picture.blank(width, height)
  picture.red.pixels.fill(to_pixel(color[0]))
  picture.green.pixels.fill(to_pixel(color[1]))
  picture.blue.pixels.fill(to_pixel(color[2]))
  picture
}

// A wall with a door in its middle, under some light.
fn wall(color: Rgb, light: Rgb = [1.0; 3], door_width: Size = 30, door: Rgb = white) -> Thumbnail {
  var picture = pasted(filled(120, 80, color), filled(door_width, 80, door), 60 - door_width / 2, 0)
  for edit pixel in picture.red.pixels { pixel = to_pixel(F32(pixel) * light[0]) }
  for edit pixel in picture.green.pixels { pixel = to_pixel(F32(pixel) * light[1]) }
  for edit pixel in picture.blue.pixels { pixel = to_pixel(F32(pixel) * light[2]) }
  Thumbnail(picture, 120)
}

// The photos line up, and this many spots down the middle of the door have matched.
fn on_door(count: Size) -> Consensus {
  ties = List.filled_by(count, i => {
    place = Point { x: 0.0, y: 0.5 * F64(i) / F64(count) - 0.25 }
    Tie { from: place, to: place }
  })

  Consensus { motion: Similarity {}, ties }
}

fn is_same(first: Thumbnail, second: Thumbnail, agreed: Consensus) -> Bool {
  gain_if_same(first, second, agreed) is not none
}

test "the gain undoes the change of light" {
  light: Rgb = [0.6, 0.7, 0.8]
  gain = gain_if_same(wall(lilac), wall(lilac, light), on_door(15)) else panic("other paint")
  for channel in 0..3 { expect (gain[channel] * light[channel]).is_near(1.0, 0.03) }
}

test "only the same paint is the same, whatever the light" {
  (one, other) = (each(lilac, cream, peach, white, gray), each(lilac, cream, peach, white, gray))
  light: Rgb = each([1.0, 1.0, 1.0], [0.7, 0.7, 0.7], [1.1, 1.0, 0.85], [0.6, 0.7, 0.8])
  expect is_same(wall(one), wall(other, light), on_door(40)) == (one == other)
}

test "a door with few spots needs some paint beside it" {
  expect is_same(wall(lilac), wall(lilac), on_door(15))
  expect not is_same(wall(lilac, door_width: 110), wall(lilac, door_width: 110), on_door(15))
  expect not is_same(wall(white), wall(white), on_door(15))
}

test "a little wall of another color is enough, though the door has plenty of spots" {
  expect not is_same(wall(lilac, door_width: 100), wall(cream, door_width: 100), on_door(40))
}

test "a door that's burnt out says nothing about the light" {
  bright: Rgb = [1.3; 3]
  expect not is_same(wall(lilac, bright), wall(cream, bright), on_door(15))
  expect is_same(wall(cream, bright), wall(cream, [1.0, 0.9, 0.8]), on_door(40))
}

test "a wall that's burnt out in one color is judged by the others" {
  yellow: Rgb = [230.0, 200.0, 120.0]
  expect is_same(wall(yellow), wall(yellow, [1.25; 3]), on_door(15))
  expect not is_same(wall(peach), wall(yellow, [1.25; 3]), on_door(15))
}

test "a few spots on dark wood don't excuse other paint under a strong change of light" {
  wood: Rgb = [130.0, 95.0, 60.0]
  light: Rgb = each([0.6, 0.6, 0.6], [0.6, 0.7, 0.8])
  other = each(cream, peach)
  found = is_same(wall(cream, door: wood), wall(other, light, door: wood), on_door(15))
  expect found == (other == cream)
}

test "a wall that's like the door in either photo doesn't count as paint" {
  (cool, warm) = (wall([190.0, 190.0, 192.0]), wall([190.0, 190.0, 196.0]))
  expect not is_same(cool, warm, on_door(15)) and not is_same(warm, cool, on_door(15))
}

// A tone curve that squeezes the highlights.
fn toned(color: Rgb, exposure: F32) -> Rgb {
  var shown = color
  for edit value in shown {
    value = 2.0 * value * exposure / (1.0 + value * exposure / 255.0)
  }

  shown
}

test "plenty of spots on a dark painting allow for a tone curve, unless they're on the floor" {
  // The darker shot is on a steeper part of the curve, where the wall's color is stronger.
  dark: Rgb = [130.0, 95.0, 60.0]
  one = wall(toned(lilac, 1.0), door: toned(dark, 1.0))
  other = wall(toned(lilac, 0.5), door: toned(dark, 0.5))
  high = on_door(90)
  low = Consensus { ..high, ties: high.ties.last_items(45).map(tie => tie) }
  expect is_same(one, other, high) and not is_same(one, other, low)
}

test "a burnt-out door with plenty of spots doesn't make any two paints the same" {
  burnt: Rgb = [255.0; 3]
  navy: Rgb = [70.0, 85.0, 135.0]
  other = each(cream, lilac, navy, gray)
  expect is_same(wall(cream, door: burnt), wall(other, door: burnt), on_door(40))
    == (other == cream)
}

test "plenty of spots on dark wood don't excuse other paint either" {
  wood: Rgb = [130.0, 95.0, 60.0]
  other = each(cream, peach)
  found = is_same(wall(cream, door: wood), wall(other, [0.85; 3], door: wood), on_door(90))
  expect found == (other == cream)
}

test "a white wall that's burnt out isn't every pale paint" {
  wood: Rgb = [160.0, 120.0, 80.0]
  pale: Rgb = each([222.0, 208.0, 230.0], [244.0, 236.0, 252.0])
  (one, other) = (wall(pale, door: wood), wall([246.0; 3], door: wood))
  expect not is_same(one, other, on_door(40)) and not is_same(other, one, on_door(40))
}

// A white door nearly fills the picture, and its spots are on the green glass in its middle.
fn close_up(color: Rgb) -> Thumbnail {
  door = pasted(filled(108, 80, white), filled(20, 80, [90.0, 160.0, 130.0]), 44, 0)
  Thumbnail(pasted(filled(120, 80, color), door, 6, 0), 120)
}

test "a sliver of other paint beside a door isn't furniture that has shifted" {
  other = each(lilac, cream)
  expect is_same(close_up(lilac), close_up(other), on_door(40)) == (other == lilac)
}

test "a deep red wall is the same paint, though its faint blue is a shade off" {
  expect is_same(wall([130.0, 48.0, 5.0]), wall([130.0, 48.0, 6.0]), on_door(40))
}

type Shade = Int where 1 <= it <= 240
type Rounding = Int where -1 <= it <= 1

test "no paint is made different by rounding its colors" (shades: [(Shade, Rounding); 3]) {
  var one: Rgb = [0.0; 3], other: Rgb = [0.0; 3]
  for channel, (shade, rounding) in shades {
    (one[channel], other[channel]) = (F32(shade), F32(shade + rounding))
  }

  expect is_same(wall(one), wall(other), on_door(40))
}
