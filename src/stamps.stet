// A stamp is a logo or a date that's in the same place on two photos. It isn't part of the room, so
// it mustn't count for their overlap or against it.
import ./consensus
import ./geometry { Point, Tie }

// Places that are on stamps, in the first photo and in the second.
pub data Stamps { places: List<Tie> = [] }

pub fn Stamps.reversed(self) -> Stamps { Stamps { places: @places.map(tie => tie.reversed()) } }

// In long sides. A patch whose middle is this near to a stamp has some of the stamp in it.
const reach = 0.03

fn is_near(a: Point, b: Point) -> Bool { (a.x - b.x).abs() < reach and (a.y - b.y).abs() < reach }

// Whether a stamp is in the way at a place in the first photo, or at one in the second.
pub fn Stamps.hide_either(self, own: Point, other: Point) -> Bool {
  @places.any(tie => is_near(tie.from, own) or is_near(tie.to, other))
}

// Whether a match between these places is just a stamp's, with itself.
pub fn Stamps.account_for(self, own: Point, other: Point) -> Bool {
  @places.any(tie => {
    unmoved = own.moved(Point { x: tie.to.x - tie.from.x, y: tie.to.y - tie.from.y })
    is_near(tie.from, own) and unmoved.squared_distance(other) <= consensus.tolerance.powi(2)
  })
}
