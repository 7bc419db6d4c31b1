import /test/plain/likeness as plain
import /test/studio { Camera, facing, furnished_wall, pasted, photograph }
import ./bearings { Bearing }
import ./consensus { Consensus }
import ./geometry { Point, Similarity, Tie }
import ./lens { Lens }

// The motion is only roughly right, and a poster has moved, so patches are found in their places,
// nearby and not at all.
test "the likeness is the plain version's" (seed: u8, bend: u8, error: i8, is_wide: Bool) {
  (wall, poster) = (furnished_wall(seed, 300, 200), furnished_wall(1, 60, 60))
  camera = Camera { width: 62, height: 45 }
  first = photograph(pasted(wall, poster, 120, 60), facing(110.0, 100.0, span: 200.0), camera)
  second = photograph(pasted(wall, poster, 140, 60), facing(170.0, 100.0, span: 200.0), camera)
  agreed = Consensus {
    lens: Lens { bend: F64(bend) / 128.0 },
    motion: Similarity(Point { x: -0.3, y: 0.0 }, F64(error) / 500.0, 1.0),
  }

  gain: Gain = [0.9, 1.0, 1.1]
  slack = Slack { across: if is_wide { 9 } else { 3 }, down: 3 }
  logo = Point { x: 0.3, y: F64(error) / 400.0 }
  stamps = Stamps { places: List.filled(seed % 2, Tie { from: logo, to: logo }) }
  expect measure(first, second, :agreed(agreed), gain, slack, stamps)
    == plain.measure(first, second, agreed, gain, slack, stamps)
}

test "a bearing finds what's missing, as a consensus does" {
  wall = furnished_wall(1, 300, 200)
  camera = Camera { width: 100, height: 70 }
  first = photograph(wall, facing(110.0, 100.0, span: 200.0), camera)
  second =
    photograph(each(wall, furnished_wall(2, 300, 200)), facing(170.0, 100.0, span: 200.0), camera)
  motion = Similarity { shift: Point { x: -0.3, y: 0.0 } }
  ties = [Point { x: 0.1, y: 0.2 }, Point { x: 0.4, y: -0.1 }].map(from => Tie {
    from,
    to: motion.apply(from),
  })

  slack = Slack { across: 2, down: 2 }
  expect measure(first, second, :bearing(Bearing.of_ties(ties, 1000.0)), [1.0; 3], slack, Stamps {})
    == measure(first, second, :agreed(Consensus { motion }), [1.0; 3], slack, Stamps {})
}
