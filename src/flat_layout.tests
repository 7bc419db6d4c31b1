import /test/studio { facing }
import ./formats/jpeg_writer
import ./pictures { Side }

// The join that perfect matches would give, between two framings of a wall.
fn join_of(framings: [Similarity], first: Size, second: Size) -> Join {
  motion = framings[first].then(framings[second].inverse())
  ties = [(0.1, 0.2), (-0.3, 0.2), (0.3, -0.2), (-0.1, -0.2)].map(((x, y)) => {
    Tie { from: Point { x, y }, to: motion.apply(Point { x, y }) }
  })

  Join { first, second, consensus: Consensus { motion, ties } }
}

fn shots(count: Size, width: Side = 320, height: Side = 240) -> List<Shot> {
  List.filled_by(count, photo => Shot { photo, width, height })
}

fn in_a_row(framings: [Similarity], width: Side = 320, height: Side = 240) -> Layout {
  joins = List.filled_by(framings.size - 1, i => join_of(framings, i, i + 1))
  arrange(shots(framings.size, width, height), Trusted { best_first: joins })
}

test "photos are laid out from left to right, at their own resolution" {
  layout = in_a_row([facing(500.0, 130.0), facing(300.0, 120.0), facing(160.0, 120.0)])
  expect (layout.width, layout.height) == (660, 250)
  expect layout.placements.map(each => each.shot.photo) == [2, 1, 0]
  expect layout.placements[0].onto_view.shift.squared_distance(Point { x: 159.5, y: 119.5 }) < 1e-9
}

test "the view is level, though its first photo was on its side" {
  layout = in_a_row([
    facing(0.0, 0.0, turn: 1.57),
    facing(100.0, 0.0, turn: 0.1),
    facing(200.0, 0.0, turn: -0.1),
  ])

  for i, turn in [1.57, 0.1, -0.1] {
    expect layout.placements[i].onto_view.turn().is_near(turn, 1e-6)
  }
}

test "an error around a loop is shared out, and a join that contradicts the rest is ignored" {
  truth = [facing(0.0, 0.0), facing(100.0, 0.0), facing(200.0, 0.0)]
  (claimed, low, high) = each((206.0, 202.0, 205.0), (900.0, 199.99, 200.01))
  odd = join_of([truth[0], truth[1], facing(claimed, 0.0)], 0, 2)
  trusted = Trusted { best_first: [join_of(truth, 0, 1), join_of(truth, 1, 2), odd] }
  layout = arrange(shots(3), trusted)
  expect low
    < layout.placements[2].onto_view.shift.x - layout.placements[0].onto_view.shift.x
    < high
}

test "a view that a JPEG couldn't hold is made smaller" {
  layout = in_a_row(List.filled_by(30, i => facing(F64(i) * 200.0, 0.0)), 6000, 4000)
  expect layout.width == jpeg_writer.max_side
}

test "close-ups don't blow the view up" {
  layout = in_a_row(
    [2560.0, 1280.0, 640.0, 320.0, 320.0, 320.0, 320.0].map(span => facing(0.0, 0.0, span: span))
  )
  expect layout.width * layout.height < 41 * 7 * 320 * 240 / 10
}

type Original = Int where 0 <= it < 3
type Quarter = Int where 1 <= it < 80
type Copies = List<(Original, Quarter)> where it.size <= 8

test "smaller copies never change a view's size, however many there are" (copies: Copies) {
  var framings = [facing(0.0, 0.0), facing(150.0, 10.0, span: 260.0), facing(300.0, 0.0)].list()
  alone = in_a_row(framings)
  var all = shots(3), joins = [join_of(framings, 0, 1), join_of(framings, 1, 2)].list()
  for (original, quarter) in copies {
    framings.push(framings[original])
    joins.push(join_of(framings, original, all.size))
    all.push(Shot { photo: all.size, width: 4 * quarter, height: 3 * quarter })
  }

  with_copies = arrange(all, Trusted { best_first: joins })
  expect (with_copies.width, with_copies.height) == (alone.width, alone.height)
}
