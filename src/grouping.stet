// Sorts photos into groups, given which pairs of them are joined. Photos are numbered from 0.

// Two photos that have to be in one group.
pub data Pair { first: Size, second: Size }

pub data Grouping { groups: List<List<Size>>, unmatched: List<Size> }

// How many times a photo is listed, in all.
pub spec fn appearances(groups: [List<Size>], unmatched: [Size], photo: Int) -> Int {
  groups.sum(group => group.count(each => each == photo)) + unmatched.count(each => each == photo)
}

pub spec fn share_a_group(groups: [List<Size>], first: Int, second: Int) -> Bool {
  any members in groups {
    (any each in members { each == first }) and (any each in members { each == second })
  }
}

// `rooms` is any way of giving each photo a room. Whether no join leads from one room to another.
pub spec fn pairs_keep_to(rooms: [Int], pairs: [Pair]) -> Bool {
  every pair in pairs { rooms.get(pair.first) == rooms.get(pair.second) }
}

pub spec fn groups_keep_to(rooms: [Int], groups: [List<Size>]) -> Bool {
  every members in groups {
    every first in members {
      every second in members { rooms.get(first) == rooms.get(second) }
    }
  }
}

// A group is all the photos that a chain of joins connects. Groups are in the order of their first
// photos, and each is in order too.
pub fn group(count: Size, pairs: [Pair]) -> Grouping {
  require every pair in pairs { pair.first < count and pair.second < count }

  // Every photo appears in exactly one group or in the unmatched list, and nothing else does.
  claim every photo: Int {
    appearances(result.groups, result.unmatched, photo) == if 0 <= photo < count { 1 } else { 0 }
  }

  claim every members in result.groups { members.size >= 2 }

  // Photos that are joined are in one group.
  claim every pair in pairs {
    pair.first == pair.second or share_a_group(result.groups, pair.first, pair.second)
  }

  // Photos that no chain of joins connects stay apart: only a join can mix two rooms.
  claim every rooms: List<Int> {
    if pairs_keep_to(rooms, pairs) { groups_keep_to(rooms, result.groups) }
  }

  labels = label(count, pairs)
  var groups = List<List<Size>>(), unmatched = List<Size>()
  for leader in 0..count {
    invariant every photo: Int {
      appearances(groups, unmatched, photo)
        == if 0 <= photo < count and labels[photo] < leader { 1 } else { 0 }
    }

    invariant every pair in pairs {
      if pair.first != pair.second and labels[pair.first] < leader {
        share_a_group(groups, pair.first, pair.second)
      }
    }

    members = labeled(labels, leader)
    if members.size >= 2 { groups.push(members) } else { unmatched.append(members) }
  }

  Grouping { groups, unmatched }
}

// Labels each photo with the lowest number that it's connected to.
fn label(count: Size, pairs: [Pair]) -> List<Size> {
  require every pair in pairs { pair.first < count and pair.second < count }
  claim result.size == count
  claim every each in result { each < count }
  claim every pair in pairs { result[pair.first] == result[pair.second] }
  claim every rooms: List<Int> {
    if pairs_keep_to(rooms, pairs) {
      every photo, leader in result { rooms.get(photo) == rooms.get(leader) }
    }
  }

  var labels = List<Size>.filled_by(count, photo => photo)
  for pair in pairs {
    // A label only spreads along joins, so it's always a photo of the same room.
    invariant every rooms: List<Int> {
      if pairs_keep_to(rooms, pairs) {
        every photo, leader in labels { rooms.get(photo) == rooms.get(leader) }
      }
    }

    low = min(labels[pair.first], labels[pair.second])
    high = max(labels[pair.first], labels[pair.second])
    labels = labels.map(each => if each == high { low } else { each })
  }

  labels
}

fn labeled(labels: [Size], leader: Size) -> List<Size> {
  claim every photo: Int {
    result.count(each => each == photo)
      == if 0 <= photo < labels.size and labels[photo] == leader { 1 } else { 0 }
  }

  claim every photo in result { photo < labels.size and labels[photo] == leader }
  claim every photo, own in labels {
    if own == leader { result.has(photo) }
  }

  var members = List<Size>()
  for photo, each in labels {
    if each == leader { members.push(photo) }
  }

  members
}

pub fn Grouping.are_together(self, first: Size, second: Size) -> Bool {
  claim result == share_a_group(@groups, first, second)

  @groups.any(members => members.has(first) and members.has(second))
}

// A number that two photos have in common just when they share a group.
pub spec fn room_of(groups: [List<Size>], photo: Int) -> Int {
  groups.find_where(members => any each in members { each == photo }) else groups.size + photo
}

pub proof fn rooms_are_groups(groups: [List<Size>], unmatched: [Size], first: Size, second: Size) {
  require appearances(groups, unmatched, first) <= 1, appearances(groups, unmatched, second) <= 1
  claim (room_of(groups, first) == room_of(groups, second))
    == (first == second or share_a_group(groups, first, second))

  is_in_one_group(groups, unmatched, first)
  is_in_one_group(groups, unmatched, second)
}

proof fn is_in_one_group(groups: [List<Size>], unmatched: [Size], photo: Size) {
  require appearances(groups, unmatched, photo) <= 1
  claim every at, members in groups {
    if members.has(photo) { room_of(groups, photo) == at }
  }
}
