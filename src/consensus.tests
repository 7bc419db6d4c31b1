import random { Rng }
import /test/plain/consensus as plain

fn any_corner(edit rng: Rng) -> Corner {
  place = Point { x: rng.float() - 0.5, y: 0.7 * (rng.float() - 0.5) }
  Corner { place, direction: 6.0 * rng.float() - 3.0, size: 0.02, look_alike: 256 }
}

fn moved(corner: Corner, motion: Similarity) -> Pairing {
  to = Corner {
    ..corner,
    place: motion.apply(corner.place),
    direction: corner.direction + motion.turn(),
    size: corner.size * motion.scale(),
  }

  Pairing { from: corner, to }
}

test "the motion is found though three matches in four are wrong" (seed: u16, turn: i8, zoom: u8) {
  truth = Similarity(Point { x: 0.4, y: -0.1 }, F64(turn) / 41.0, 0.5 + F64(zoom) / 128.0)
  var rng = random.new(seed), pairings = List<Pairing>()
  for _ in 0..20 { pairings.push(moved(any_corner(edit rng), truth)) }
  for _ in 0..60 {
    pairings.push(Pairing { from: any_corner(edit rng), to: any_corner(edit rng) })
  }

  rng.shuffle(edit pairings)

  found = find(pairings) else panic("no consensus")
  expect found.motion.shift.squared_distance(truth.shift) < 1e-6
  expect turn_between(found.motion.turn(), truth.turn()).abs() < 0.003
  expect found.motion.scale().is_near(truth.scale(), 0.003)
}

test "the larger of two camps wins" {
  left = Similarity { shift: Point { x: -0.3, y: 0.0 } }
  right = Similarity { shift: Point { x: 0.3, y: 0.0 } }
  var rng = random.new(2), pairings = List<Pairing>()
  for i in 0..25 {
    pairings.push(moved(any_corner(edit rng), if i < 12 { left } else { right }))
  }

  found = find(pairings) else panic("no consensus")
  expect found.ties.size == 13 and found.motion.shift.x.is_near(0.3, 1e-9)
}

test "a spot that's matched at several sizes counts once" {
  var rng = random.new(3)
  spots = List.filled_by(3, _ => moved(any_corner(edit rng), Similarity {}))
  expect find(spots + spots + spots)?.ties.size == 3
}

test "too few matches, or corners that face the wrong way, agree on nothing" {
  var rng = random.new(4)
  spots = List.filled_by(9, _ => moved(any_corner(edit rng), Similarity {}))
  expect find([]) is none
  expect find([spots[0], spots[0]]) is none
  expect find(spots.map(p => Pairing {
    ..p,
    to: Corner { ..p.to, direction: p.to.direction + 2.0 },
  })) is none
}

type Count = Int where 0 <= it <= 16

// The right matches are off by up to about the tolerance, so refining changes which of them agree.
test "the consensus is the plain version's" (right: Count, wrong: Count, bend: u8, seed: u16) {
  var rng = random.new(seed), pairings = List<Pairing>()
  truth = Consensus {
    lens: Lens { bend: F64(bend) / 128.0 },
    motion: Similarity(Point { x: 0.1, y: 0.05 }, 0.2 * rng.float(), 1.0),
  }

  for _ in 0..right {
    from = any_corner(edit rng)
    place = truth.carry(Point { x: from.place.x + 0.01 * rng.float(), y: from.place.y })
    pairings.push(Pairing { from, to: Corner { ..from, place } })
  }

  for _ in 0..wrong {
    pairings.push(Pairing { from: any_corner(edit rng), to: any_corner(edit rng) })
  }

  rng.shuffle(edit pairings)
  expect find(pairings) == plain.find(pairings)

  ties = pairings.map(each => each.tie())
  halves = [ties[..ties.size / 2].list(), ties[ties.size / 2..].list()]
  expect lens.best_for(halves) == plain.best_lens(halves)
}
