// Once photos are grouped, each is known by its position in its group, and joins tie them together.
import ./consensus { Consensus }
import ./geometry { Similarity, Tie, best_fit }

// `first` and `second` are positions, and the consensus goes from the first photo to the second.
pub data Join { first: Size, second: Size, consensus: Consensus }

pub fn Join.ties(self) -> [Tie] { @consensus.ties }

pub fn Join.reversed(self) -> Join {
  Join { first: @second, second: @first, consensus: @consensus.reversed() }
}

// Fits a motion to a join's ties, which may have been bent or turned.
pub fn motion_of(ties: [Tie]) -> Similarity {
  best_fit(ties) else panic("a join's spots are apart, and agree on a motion")
}

// The joins that a group's photos are placed by. They connect all of its photos.
pub data Trusted { best_first: List<Join> }
