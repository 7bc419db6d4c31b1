type SmallSide = Int where 1 <= it <= 30

test "a grid is carried as each of its places would be" (
  own: (SmallSide, SmallSide),
  other: (SmallSide, SmallSide),
  bend: u8,
  turn: i8,
  shift: (i8, i8),
) {
  (plane, target) = (Plane.blank(own.0, own.1), Plane.blank(other.0, other.1))
  agreed = Consensus {
    lens: Lens { bend: F64(bend) / 85.0 },
    motion: Similarity(
      Point { x: F64(shift.0) / 200.0, y: F64(shift.1) / 400.0 },
      F64(turn) / 41.0,
      1.0,
    ),
  }

  carrier = Carrier(agreed, plane.column_places(), target)
  for y in 0..plane.height {
    for x in 0..plane.width {
      place = plane.place_of(x, y)
      expected = agreed.carry(place)
      is_inside = target.sample_place(expected) is not none
      expect carrier.lands_inside(x, place.y) == is_inside
      found = carrier.carry(x, place.y)
      expect found == expected or (found is none and not is_inside)
    }
  }
}
