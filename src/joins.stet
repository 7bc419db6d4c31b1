// Once photos are grouped, each is known by its position in its group, and joins tie them together.
import ./consensus { Consensus }
import ./geometry { Tie }

// `first` and `second` are positions, and the consensus goes from the first photo to the second.
pub data Join { first: Size, second: Size, consensus: Consensus }

pub fn Join.ties(self) -> [Tie] { @consensus.ties }

pub fn Join.reversed(self) -> Join {
  Join { first: @second, second: @first, consensus: @consensus.reversed() }
}
