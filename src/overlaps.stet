// Decides whether two photos overlap, and whether that's enough to join them.
import parallel
import ./comparing { Extent }
import ./consensus { Consensus, Pairing, spots_to_join, spots_to_suspect }
import ./corners { Features }
import ./geometry { Point, Tie }
import ./likeness { Slack }
import ./stamp_finding
import ./stamps { Stamps }
import ./surveys { Survey }

// A join that has fewer spots than this, or a smaller share of the photo, gets a warning.
const spots_to_be_firm = 20
const share_to_be_firm = 0.15

// Two rooms can have the same door and floor, so the rest of the overlap has to look alike too.
// These are the shares of its detail and of its texture that have to be in both photos.
data Standard { slack: Slack, detail: F64, texture: F64 }

const to_join = Standard { slack: likeness.hand_held, detail: 0.7, texture: 0.85 }

// A few spots give only a rough motion, so less is asked of an overlap that's merely reported.
const to_suspect = Standard { slack: Slack { across: 3, down: 3 }, detail: 0.6, texture: 0.6 }

// What two photos were found to share, even if it's too little to join them. `first` and `second`
// are their numbers in the shoot. `share` is how much of one photo the other covers, whichever way
// round is larger, and `middle` is the middle of the overlap in the first photo.
pub data Overlap { first: Size, second: Size, consensus: Consensus, share: F64, middle: Point }

pub fn Overlap.spots(self) -> Size { @consensus.ties.size }

pub fn Overlap.joins(self) -> Bool { @spots() >= spots_to_join }

pub fn Overlap.is_firm(self) -> Bool { @spots() >= spots_to_be_firm and @share >= share_to_be_firm }

// Whether each spot is a match that's evidence, between a corner of one photo and one of the other.
pub spec fn rest_on_evidence(spots: [Tie], first: Features, second: Features) -> Bool {
  every spot in spots {
    any i, from in first.corners {
      any j, to in second.corners {
        corners.is_evidence(first, second, i, j)
          and identical(spot.from, from.place)
          and identical(spot.to, to.place)
      }
    }
  }
}

pub spec fn Overlap.is_between(self, surveys: [Survey?]) -> Bool {
  @first < @second < surveys.size
    and surveys[@first] is some(a)
    and surveys[@second] is some(b)
    and rest_on_evidence(@consensus.ties, a.features, b.features)
}

// Whether comparing two photos comes to an answer, even if that's none.
pub spec fn are_compared(surveys: [Survey?], first: Size, second: Size) -> Bool {
  opaque
  find(surveys, first, second) returns _
}

// Compares every photo with every other. A photo that couldn't be read has no survey.
pub fn find_all(surveys: [Survey?]) -> List<Overlap> {
  claim every overlap in result { overlap.is_between(surveys) }

  claim every each in result {
    identical(find(surveys, each.first, each.second), some(each))
  }

  // No pair is passed over.
  claim every first in 0..surveys.size {
    every second in first + 1..surveys.size { are_compared(surveys, first, second) }
  }

  claim every first in 0..surveys.size {
    every second in first + 1..surveys.size {
      if find(surveys, first, second) is some(overlap) {
        any each in result { identical(each, overlap) }
      }
    }
  }

  parallel.filled_by(surveys.size, first => find_with_later(surveys, first)).flatten()
}

fn find_with_later(surveys: [Survey?], first: Size) -> List<Overlap> {
  claim every each in result {
    identical(find(surveys, each.first, each.second), some(each))
  }

  claim every overlap in result { overlap.is_between(surveys) }
  claim every second in first + 1..surveys.size { are_compared(surveys, first, second) }
  claim every second in first + 1..surveys.size {
    if find(surveys, first, second) is some(overlap) {
      any each in result { identical(each, overlap) }
    }
  }

  var with_later = List<Overlap>()
  for second in first + 1..surveys.size {
    if find(surveys, first, second) is some(overlap) { with_later.push(overlap) }
  }

  with_later
}

// Renaming two photos so that they sort the other way round doesn't change how many spots they're
// found to share, which is all that a join depends on.
pub proof fn names_are_ignored(
  surveys: [Survey?],
  first: Size,
  second: Size,
  renamed: [Survey?],
  new_first: Size,
  new_second: Size,
) {
  require first < surveys.size, second < surveys.size
  require new_first < renamed.size, new_second < renamed.size
  require identical(surveys[first], renamed[new_second])
  require identical(surveys[second], renamed[new_first])
  require are_compared(surveys, first, second), are_compared(renamed, new_first, new_second)

  claim find(surveys, first, second)?.spots() == find(renamed, new_first, new_second)?.spots()
}

pub spec fn are_joined(all_overlaps: [Overlap], first: Int, second: Int) -> Bool {
  any each in all_overlaps {
    each.joins()
      and (each.first == first and each.second == second
        or each.first == second and each.second == first)
  }
}

// Whether `moved` gives each photo's place in another list, and no two have the same one.
pub spec fn are_reordered(surveys: [Survey?], renamed: [Survey?], moved: [Size]) -> Bool {
  moved.size == surveys.size
    and renamed.size == surveys.size
    and (every photo, place in moved {
      place < renamed.size and identical(renamed[place], surveys[photo])
    })
    and every second in 0..moved.size {
      every first in 0..second { moved[first] != moved[second] }
    }
}

pub proof fn joins_ignore_names(surveys: [Survey?], renamed: [Survey?], moved: [Size]) {
  require are_reordered(surveys, renamed, moved)
  require find_all(surveys) returns _, find_all(renamed) returns _
  claim every each in find_all(surveys) {
    if each.joins() {
      are_joined(find_all(renamed), moved[each.first], moved[each.second])
    }
  } by {
    (new_first, new_second) = (moved[each.second], moved[each.first])
    if new_first < new_second {
      names_are_ignored(surveys, each.first, each.second, renamed, new_first, new_second)
    }
  }
}

fn find(surveys: [Survey?], first: Size, second: Size) -> Overlap? {
  claim if result is some(overlap) and first < second { overlap.is_between(surveys) }
  claim if result is some(overlap) { overlap.first == first and overlap.second == second }

  a = try surveys[first]
  b = try surveys[second]
  agreed = try agreement(a, b)
  extent = Extent(a, b, :agreed(agreed))
  Overlap { first, second, consensus: agreed, share: extent.share(), middle: extent.middle() }
}

// A search finds slightly different things each way round, so the pictures choose the way, and
// their names have no say. If their checksums are equal, both ways are tried.
fn agreement(a: Survey, b: Survey) -> Consensus? {
  claim if result is some(agreed) { rest_on_evidence(agreed.ties, a.features, b.features) }

  (rank, other_rank) = (a.checksum, b.checksum)
  forward = if rank <= other_rank { search(a, b) } else { none }
  backward = if other_rank <= rank { search(b, a)?.reversed() } else { none }
  if (backward?.ties.size else -1) > (forward?.ties.size else -1) { backward } else { forward }
}

spec fn is_evidence(pairing: Pairing, first: Features, second: Features) -> Bool {
  any i, from in first.corners {
    any j, to in second.corners {
      corners.is_evidence(first, second, i, j)
        and identical(pairing.from, from)
        and identical(pairing.to, to)
    }
  }
}

fn pairings_of(first: Features, second: Features) -> List<Pairing> {
  claim every pairing in result { is_evidence(pairing, first, second) }
  claim every i, from in first.corners {
    every j, to in second.corners {
      if corners.is_evidence(first, second, i, j) {
        any pairing in result { identical(pairing.from, from) and identical(pairing.to, to) }
      }
    }
  }

  corners.evidence(first, second)
    .map(found => Pairing { from: first.corners[found.first], to: second.corners[found.second] })
}

pub fn stamps_on(a: Survey, b: Survey) -> Stamps {
  stamp_finding.between(a, b, pairings_of(a.features, b.features))
}

fn search(a: Survey, b: Survey) -> Consensus? {
  // Only evidence reaches the trials.
  claim before consensus.find(tried) {
    every pairing in tried { is_evidence(pairing, a.features, b.features) }
  }

  claim if result is some(agreed) { rest_on_evidence(agreed.ties, a.features, b.features) }

  var pairings = pairings_of(a.features, b.features)
  if pairings.size < spots_to_suspect { return none }

  stamps = stamp_finding.between(a, b, pairings)
  pairings.retain(pairing => not stamps.account_for(pairing.from.place, pairing.to.place))

  // A poster can outvote the room, so a motion that fails leaves the other matches to try again.
  while pairings.size >= spots_to_suspect {
    invariant every pairing in pairings { is_evidence(pairing, a.features, b.features) }

    agreed = try consensus.find(pairings)
    if agreed.ties.size < spots_to_suspect { return none }
    if looks_the_same(a, b, agreed, stamps) { return agreed }

    pairings.retain(pairing => not agreed.explains(pairing))
  }

  none
}

fn looks_the_same(a: Survey, b: Survey, agreed: Consensus, stamps: Stamps) -> Bool {
  needed = if agreed.ties.size >= spots_to_join { to_join } else { to_suspect }
  alike = comparing.as_agreed(a, b, agreed, needed.slack, stamps) else return false
  alike.detail >= needed.detail and alike.texture >= needed.texture
}
