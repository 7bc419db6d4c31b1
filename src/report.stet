// Tells the photographer what became of each photo.
import printf
import ./geometry { Point }
import ./layout { Layout }
import ./overlaps { Overlap, spots_to_join }
import ./shoot { Shoot }

// `problem` says why the view wasn't saved, if it wasn't.
pub data View { file_name: Text, layout: Layout, problem: Text? = none }

pub fn write(shoot: Shoot, views: [View]) -> Text {
  var sections = views.map(
    view => section(
      heading(view),
      view.layout.placements.map(each => name_of(shoot, each.shot.photo)),
    )
  )

  unmatched =
    shoot.rooms.unmatched.map(photo => "{name_of(shoot, photo)}: {why_unmatched(shoot, photo)}")
  if not unmatched.is_empty() { sections.push(section("Unmatched", unmatched)) }

  thin = shoot.thin_overlaps().map(overlap => describe(shoot, overlap))
  if not thin.is_empty() { sections.push(section("Thin overlap", thin)) }

  sections.join("\n")
}

// A file's name can hold a line break, which mustn't pass for another line of the report.
fn section(title: Str, lines: [Text]) -> Text {
  var text = "{printf.replace_control_chars(title)}\n"
  for line in lines { text.add("  {printf.replace_control_chars(line)}\n") }
  text
}

fn heading(view: View) -> Text {
  if view.problem is some(problem) { return "{view.file_name} wasn't saved: {problem}" }
  "{view.file_name}, {view.layout.width} x {view.layout.height}"
}

fn name_of(shoot: Shoot, photo: Size) -> Text { shoot.photos[photo].name }

fn why_unmatched(shoot: Shoot, photo: Size) -> Text {
  match shoot.photos[photo].reading {
    :unreadable(reason) => reason
    :surveyed(survey) => {
      corners = survey.features.corners
      if shoot.overlaps.any(each => each.first == photo or each.second == photo) {
        "its overlap is too thin"
      } else if corners.size < spots_to_join {
        "it has too few corners"
      } else if corners.count(corner => corner.repeats()) * 10 > corners.size * 9 {
        "its corners repeat, as on tiles"
      } else {
        "no overlap was found"
      }
    }
  }
}

fn describe(shoot: Shoot, overlap: Overlap) -> Text {
  first = "{name_of(shoot, overlap.first)} ({side(overlap.middle)})"
  second = "{name_of(shoot, overlap.second)} ({side(overlap.consensus.carry(overlap.middle))})"
  verdict = if overlap.joins() {
    "joined, but check the seam"
  } else {
    "not joined, as that takes {spots_to_join}"
  }

  "{first} and {second} share {(overlap.share * 100.0).round()}%, with {overlap.spots()} matching spots: {verdict}"
}

fn side(place: Point) -> Str {
  if max(place.x.abs(), place.y.abs()) < 0.1 { return "middle" }
  if place.x.abs() >= place.y.abs() {
    return if place.x < 0.0 { "left" } else { "right" }
  }

  if place.y < 0.0 { "top" } else { "bottom" }
}
