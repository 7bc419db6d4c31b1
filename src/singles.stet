// A single is an unmatched photo that's saved for a listing, as a view of its own.
import ./layout { Layout, Shot }
import ./pictures { Side }
import ./report { View }
import ./shoot { Shoot }

// Returns none for a file that couldn't be read.
pub fn view_of(shoot: Shoot, photo: Size, max_side: Side) -> View? {
  survey = try shoot.photos[photo].survey()
  whole = layout.alone(Shot { photo, width: survey.width, height: survey.height })
  View { file_name: saved_name(shoot.photos[photo].name), layout: Layout { ..whole, max_side } }
}

fn saved_name(photo_name: Str) -> Text { "{photo_name.cut_last('.').0}.jpg" }
