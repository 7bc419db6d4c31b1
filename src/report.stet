// Tells the photographer what became of each photo.
import printf
import ./consensus { spots_to_join }
import ./geometry { Point }
import ./layout { Layout }
import ./overlaps { Overlap }
import ./shoot { Shoot, shows }

// `problem` says why the view wasn't saved, if it wasn't.
pub data View { file_name: Text, layout: Layout, problem: Text? = none }

// The singles that were made, by their photos' numbers.
pub type Singles = Map<Size, View>

// Whether there's a view of each group, in order.
pub spec fn are_views_of(views: [View], shoot: Shoot) -> Bool {
  views.size == shoot.rooms.groups.size
    and every i, view in views { shows(view.layout, shoot.rooms.groups[i]) }
}

pub fn write(shoot: Shoot, views: [View], singles: Singles) -> Text {
  proved require are_views_of(views, shoot)

  // No section is left out or repeated.
  claim result == outline(shoot, views, singles).map(section => section.text(shoot)).join("\n")

  outline(shoot, views, singles).map(section => section.text(shoot)).join("\n")
}

data Section { title: Text, lines: List<Line> }

type Line = placed(Size) | cropped_out(Size) | unmatched(Size, single: View?) | thin(Overlap)

spec fn Line.lists(self, photo: Int) -> Bool {
  self is :placed(own) | :cropped_out(own) | :unmatched(own, _) and own == photo
}

spec fn Section.times_listed(self, photo: Int) -> Int { @lines.count(line => line.lists(photo)) }

fn outline(shoot: Shoot, views: [View], singles: Singles) -> List<Section> {
  // The report lists every photo exactly once, and nothing else.
  claim if are_views_of(views, shoot) {
    every photo: Int {
      result.sum(section => section.times_listed(photo))
        == if 0 <= photo < shoot.photos.size { 1 } else { 0 }
    }
  }

  // Under each view's heading are the photos that are in that view.
  claim result.size >= views.size and every i, view in views {
    result[i].title == heading(view) and every photo: Int {
      result[i].times_listed(photo) == view.layout.times_placed(photo)
    }
  }

  var sections = views.map(view => Section {
    title: heading(view),
    lines: view.layout.placements.map(each => line_in(view.layout, each.shot.photo)),
  })

  prove if are_views_of(views, shoot) {
    every photo: Int {
      sections.sum(section => section.times_listed(photo))
        == shoot.rooms.groups.sum(group => group.count(each => each == photo))
    }
  }

  unmatched = shoot.rooms.unmatched.map(photo => Line.unmatched(photo, singles.get(photo)))
  prove every photo: Int {
    unmatched.count(line => line.lists(photo)) == shoot.rooms.unmatched.count(each => each == photo)
  }

  if not unmatched.is_empty() {
    sections.push(Section { title: "Unmatched", lines: unmatched })
  }

  thin = shoot.thin_overlaps().map(overlap => Line.thin(overlap))
  prove every photo: Int { thin.count(line => line.lists(photo)) == 0 }
  if not thin.is_empty() {
    sections.push(Section { title: "Thin overlap", lines: thin })
  }

  sections
}

fn line_in(plan: Layout, photo: Size) -> Line {
  if plan.cropped_out.has(photo) { :cropped_out(photo) } else { :placed(photo) }
}

fn Section.text(self, shoot: Shoot) -> Text {
  claim result.bytes
    == one_line(@title).bytes + @lines.flat_map(line => indented(line.text(shoot)).bytes)

  var text = one_line(@title)
  for line in @lines { text.add(indented(line.text(shoot))) }
  text
}

fn indented(text: Str) -> Text {
  claim result.bytes == "  ".bytes + one_line(text).bytes

  "  {one_line(text)}"
}

// A file's name can hold a line break, which mustn't pass for another line of the report.
fn one_line(text: Str) -> Text {
  claim result.bytes.find('\n') == result.size - 1
  claim result.bytes == text.bytes + "\n".bytes
    or text.chars.remaining().any(c => c.is_unsafe_to_print())

  "{printf.replace_control_chars(text)}\n"
}

fn Line.text(self, shoot: Shoot) -> Text {
  claim if self is :placed(photo) { result == shoot.photos[photo].name }
  claim if self is :cropped_out(photo) {
    result == "{shoot.photos[photo].name}: mostly cropped out"
  }

  claim if self is :unmatched(photo, _) { result.starts_with("{shoot.photos[photo].name}: ") }

  match self {
    :placed(photo) => name_of(shoot, photo)
    :cropped_out(photo) => "{name_of(shoot, photo)}: mostly cropped out"
    :unmatched(photo, single) =>
      "{name_of(shoot, photo)}: {why_unmatched(shoot, photo)}{fate_of(single)}"
    :thin(overlap) => describe(shoot, overlap)
  }
}

fn heading(view: View) -> Text {
  if view.problem is some(problem) { return "{view.file_name} wasn't saved: {problem}" }
  (width, height) = view.layout.saved_size()
  ending = if view.layout.is_full_circle() { ", full circle" } else { "" }
  "{view.file_name}, {width} x {height}{ending}"
}

fn fate_of(single: View?) -> Text {
  view = single else return ""
  if view.problem is some(problem) { return "; wasn't saved: {problem}" }
  (width, height) = view.layout.saved_size()
  "; saved as {view.file_name}, {width} x {height}"
}

fn name_of(shoot: Shoot, photo: Size) -> Text { shoot.photos[photo].name }

fn why_unmatched(shoot: Shoot, photo: Size) -> Text {
  match shoot.photos[photo].reading {
    :unreadable(reason) => reason
    :surveyed(survey) => {
      corners = survey.features.corners
      if shoot.overlaps.any(each => each.first == photo or each.second == photo) {
        "its overlap is too thin"
      } else if corners.size < spots_to_join {
        "it has too few corners"
      } else if corners.count(corner => corner.repeats()) * 10 > corners.size * 9 {
        "its corners repeat, as on tiles"
      } else {
        "no overlap was found"
      }
    }
  }
}

fn describe(shoot: Shoot, overlap: Overlap) -> Text {
  first = "{name_of(shoot, overlap.first)} ({side(overlap.middle)})"
  second = "{name_of(shoot, overlap.second)} ({side(overlap.consensus.carry(overlap.middle))})"
  verdict = if overlap.joins() {
    "joined, but check the seam"
  } else {
    "not joined, as that takes {spots_to_join}"
  }

  "{first} and {second} share {(overlap.share * 100.0).round()}%, with {overlap.spots()} matching spots: {verdict}"
}

fn side(place: Point) -> Str {
  if max(place.x.abs(), place.y.abs()) < 0.1 { return "middle" }
  if place.x.abs() >= place.y.abs() {
    return if place.x < 0.0 { "left" } else { "right" }
  }

  if place.y < 0.0 { "top" } else { "bottom" }
}
