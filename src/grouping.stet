// Sorts photos into groups, given which pairs of them are joined. Photos are numbered from 0.

pub data Join { first: Size, second: Size }

pub data Grouping { groups: List<List<Size>>, unmatched: List<Size> }

// How many times a photo is listed, in all.
pub spec fn appearances(groups: [List<Size>], unmatched: [Size], photo: Int) -> Int {
  groups.sum(group => group.count(each => each == photo)) + unmatched.count(each => each == photo)
}

// A group is all the photos that a chain of joins connects. Groups are in the order of their first
// photos, and each is in order too.
pub fn group(count: Size, joins: [Join]) -> Grouping {
  require every join in joins { join.first < count and join.second < count }

  // Every photo appears in exactly one group or in the unmatched list, and nothing else does.
  claim every photo: Int {
    appearances(result.groups, result.unmatched, photo) == if 0 <= photo < count { 1 } else { 0 }
  }

  claim every members in result.groups { members.size >= 2 }

  labels = label(count, joins)
  var groups = List<List<Size>>(), unmatched = List<Size>()
  for leader in 0..count {
    invariant every photo: Int {
      appearances(groups, unmatched, photo)
        == if 0 <= photo < count and labels[photo] < leader { 1 } else { 0 }
    }

    members = labeled(labels, leader)
    if members.size >= 2 { groups.push(members) } else { unmatched.append(members) }
  }

  Grouping { groups, unmatched }
}

// Labels each photo with the lowest number that it's connected to.
fn label(count: Size, joins: [Join]) -> List<Size> {
  require every join in joins { join.first < count and join.second < count }
  claim result.size == count
  claim every each in result { each < count }
  claim every join in joins { result[join.first] == result[join.second] }

  var labels = List<Size>.filled_by(count, photo => photo)
  for join in joins {
    low = min(labels[join.first], labels[join.second])
    high = max(labels[join.first], labels[join.second])
    labels = labels.map(each => if each == high { low } else { each })
  }

  labels
}

fn labeled(labels: [Size], leader: Size) -> List<Size> {
  claim every photo: Int {
    result.count(each => each == photo)
      == if 0 <= photo < labels.size and labels[photo] == leader { 1 } else { 0 }
  }

  var members = List<Size>()
  for photo, each in labels {
    if each == leader { members.push(photo) }
  }

  members
}

pub fn Grouping.are_together(self, first: Size, second: Size) -> Bool {
  @groups.any(members => members.has(first) and members.has(second))
}
