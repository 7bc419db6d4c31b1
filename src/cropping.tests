import random

fn columns_under(photos: [Area], width: Size) -> List<Column> {
  List.filled_by(width, x => {
    over = photos.filter(each => each.left <= x < each.left + each.width)
    merged(over.map(each => Span { top: each.top, bottom: each.top + each.height }))
  })
}

// Tries every top and bottom, a pixel at a time.
fn plain_largest(photos: [Area], width: Size, height: Size, widest: Size) -> Int {
  var best = 0
  for top in 0..height {
    var is_whole = List.filled(width, true)
    for y in top..height {
      var run = 0
      for x, edit whole in is_whole {
        whole = whole
          and photos.any(
            each => 0 <= x - each.left < each.width and 0 <= y - each.top < each.height
          )
        run = if whole { min(run + 1, widest) } else { 0 }
        best = max(best, run * (y + 1 - top))
      }
    }
  }

  best
}

test "the crop is within 1% of the largest, among holes and gaps" (seed: u16) {
  var rng = random.new(seed)
  width = [20, 300, 2500][rng.below(3)]
  widest = if rng.chance(0.5) { width } else { width / 2 }
  photos = List.filled_by(rng.below(9), _ => {
    (left, top) = (rng.below(width), rng.below(10))
    Area { left, top, width: 1 + rng.below(width - left), height: 1 + rng.below(10 - top) }
  })

  found = largest(columns_under(photos, width), widest).map(area => area.width * area.height) else 0
  best = plain_largest(photos, width, 10, widest)
  expect 99 * best <= 100 * found <= 100 * best
}

test "a band passes a hole on its taller side, and can't cross a gap" {
  whole: Column = [Span { top: 0, bottom: 10 }]
  holed: Column = [Span { top: 0, bottom: 3 }, Span { top: 4, bottom: 10 }]
  expect band([whole, holed, whole], 0, 3) == Area { left: 0, top: 4, width: 3, height: 6 }
  expect band([whole, [], whole], 0, 3) is none
}
