fn similarity_of(x: i8, y: i8, turn: i8, scale: u8) -> Similarity {
  Similarity(
    Point { x: F64(x) / 50.0, y: F64(y) / 50.0 },
    F64(turn) / 41.0,
    0.3 + F64(scale) / 80.0,
  )
}

const places = [Point { x: 0.1, y: 0.2 }, Point { x: -0.4, y: 0.3 }, Point { x: 0.2, y: -0.3 }]

test "places are measured from the center, in long sides" {
  expect Point.of_pixel(-0.5, -0.5, 400, 200) == Point { x: -0.5, y: -0.25 }
  expect Point { x: 0.25, y: 0.5 }.to_pixel(200, 400) == (199.5, 399.5)
}

test "a turn goes the short way around" {
  expect turn_between(3.0, -3.0).is_near(0.283185, 1e-5)
  expect turn_between(1.0, 0.5) == -0.5
}

test "a fit finds the similarity that made the ties" (x: i8, y: i8, turn: i8, scale: u8) {
  truth = similarity_of(x, y, turn, scale)
  found = best_fit(places.map(p => Tie { from: p, to: truth.apply(p) })) else panic("no fit")
  expect found.shift.squared_distance(truth.shift) < 1e-18
  expect found.turn().is_near(F64(turn) / 41.0, 1e-9)
  expect found.scale().is_near(0.3 + F64(scale) / 80.0, 1e-9)
}

test "similarities chain and undo" (x: i8, y: i8, turn: i8, scale: u8) {
  first = similarity_of(x, y, turn, scale)
  second = similarity_of(9, -30, 17, 100)
  for p in places {
    expect first.then(second).apply(p).squared_distance(second.apply(first.apply(p))) < 1e-18
    expect first.inverse().apply(first.apply(p)).squared_distance(p) < 1e-18
  }
}

test "ties at one spot fix nothing" {
  tie = Tie { from: places[0], to: places[1] }
  expect best_fit([]) is none
  expect best_fit([tie, tie]) is none
  expect best_fit([tie, Tie { from: places[2], to: places[1] }]) is none
}
