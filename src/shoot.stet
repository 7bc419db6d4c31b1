// A folder's worth of photos, sorted into rooms.
import parallel
import ./grouping { Grouping, Pair }
import ./groups { Group, Style }
import ./layout { Layout }
import ./overlaps { Overlap }
import ./surveys { Survey }

// A file that couldn't be read has the reason in place of a survey.
pub type Reading = surveyed(Survey) | unreadable(Text)

pub data Photo { name: Text, reading: Reading }

pub fn Photo.survey(self) -> Survey? {
  if @reading is :surveyed(survey) { survey } else { none }
}

// A photo's number is its position in `photos`.
pub type Shoot {
  pub readonly photos: List<Photo>,
  pub readonly overlaps: List<Overlap>,
  pub readonly rooms: Grouping,
}
  // Every photo appears in exactly one group or in the unmatched list.
  claim every photo: Int {
    grouping.appearances(@rooms.groups, @rooms.unmatched, photo)
      == if 0 <= photo < @photos.size { 1 } else { 0 }
  }

  // Every spot of every overlap is evidence, so none is a corner with two nearly equal matches.
  claim every overlap in @overlaps { overlap.is_between(@photos.map(photo => photo.survey())) }

  // Two photos whose overlap is enough to join them are in one group.
  claim every overlap in @overlaps {
    if overlap.joins() {
      grouping.share_a_group(@rooms.groups, overlap.first, overlap.second)
    }
  }

  // Whichever room each photo is really of, no group mixes rooms unless such an overlap does.
  claim every rooms: List<Int> {
    if every overlap in @overlaps {
      if overlap.joins() { rooms.get(overlap.first) == rooms.get(overlap.second) }
    } {
      grouping.groups_keep_to(rooms, @rooms.groups)
    }
  }

pub fn Shoot.new(take photos: List<Photo>) -> Shoot {
  claim identical(result.photos, old photos)
  claim identical(result.overlaps, overlaps.find_all((old photos).map(photo => photo.survey())))

  all_overlaps = overlaps.find_all(photos.map(photo => photo.survey()))
  rooms = grouped_by(photos.size, all_overlaps.filter(overlap => overlap.joins()))
  Shoot { photos, overlaps: all_overlaps, rooms }
}

// Renaming photos only changes their order, and two that are together stay together. It holds the
// other way round too, so two that are apart stay apart.
pub proof fn groups_ignore_names(
  photos: List<Photo>,
  renamed: List<Photo>,
  moved: [Size],
  first: Size,
  second: Size,
) {
  require overlaps.are_reordered(
    photos.map(photo => photo.survey()),
    renamed.map(photo => photo.survey()),
    moved,
  )
  require first < moved.size, second < moved.size, first != second
  require Shoot(photos).rooms.are_together(first, second), Shoot(renamed) returns _
  claim Shoot(renamed).rooms.are_together(moved[first], moved[second])

  overlaps.joins_ignore_names(
    photos.map(photo => photo.survey()),
    renamed.map(photo => photo.survey()),
    moved,
  )
  same_joins_make_same_groups(Shoot(photos), Shoot(renamed), moved, first, second)
}

proof fn same_joins_make_same_groups(
  before: Shoot,
  after: Shoot,
  moved: [Size],
  first: Size,
  second: Size,
) {
  require moved.size == before.photos.size,
    first < moved.size,
    second < moved.size,
    moved[first] != moved[second]
  require every each in before.overlaps {
    if each.joins() {
      overlaps.are_joined(after.overlaps, moved[each.first], moved[each.second])
    }
  }

  claim if grouping.share_a_group(before.rooms.groups, first, second) {
    grouping.share_a_group(after.rooms.groups, moved[first], moved[second])
  }

  (groups, unmatched) = (after.rooms.groups, after.rooms.unmatched)
  rooms = moved.map(photo => grouping.room_of(groups, photo))
  prove every each in before.overlaps {
    if each.joins() { rooms.get(each.first) == rooms.get(each.second) }
  } by {
    grouping.rooms_are_groups(groups, unmatched, moved[each.first], moved[each.second])
  }
}

fn grouped_by(count: Size, connecting: [Overlap]) -> Grouping {
  grouping.group(count, connecting.map(each => Pair { first: each.first, second: each.second }))
}

// Whether a layout places each of a group's photos, and no others.
pub spec fn shows(plan: Layout, members: [Size]) -> Bool {
  every photo: Int {
    plan.times_placed(photo) == members.count(each => each == photo)
  }
}

// Returns a layout for each group.
pub fn Shoot.layouts(self, style: Style = :whole) -> List<Layout> {
  claim result.size == @rooms.groups.size
  claim every i, members in @rooms.groups { shows(result[i], members) }

  parallel.map(@rooms.groups, members => @layout_of(members, style))
}

fn Shoot.layout_of(self, members: [Size], style: Style) -> Layout {
  claim shows(result, members)

  Group(members, members.map(photo => @survey_of(photo)), @overlaps).layout(style)
}

fn Shoot.survey_of(self, photo: Size) -> Survey {
  @photos[photo].survey() else panic("only a photo that was read can overlap another")
}

// Returns the thin overlaps that matter: those that left two photos apart, and those that a group
// depends on. Two shots that barely meet don't matter if a third one covers both.
pub fn Shoot.thin_overlaps(self) -> List<Overlap> {
  firmly = grouped_by(@photos.size, @overlaps.filter(overlap => overlap.is_firm()))
  @overlaps.filter(overlap => {
    held = if overlap.joins() { firmly } else { @rooms }
    not held.are_together(overlap.first, overlap.second)
  })
}
