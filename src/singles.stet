// A single is an unmatched photo that's saved for a listing, as a view of its own.
import ./layout { Layout, Shot }
import ./pictures { Side }
import ./report { View }
import ./shoot { Shoot }

// Whether a view is named for a photo, is as large as it, and places just that, with no bend or
// gain.
pub spec fn is_single_of(view: View, shoot: Shoot, photo: Size) -> Bool {
  some(own) = shoot.photos.get(photo) else return false
  :surveyed(survey) = own.reading else return false
  [placed] = view.layout.placements else return false
  view.file_name == saved_name(own.name)
    and (view.layout.width, view.layout.height) == (survey.width, survey.height)
    and identical(placed.shot, Shot {
      photo,
      width: survey.width,
      height: survey.height,
      gain: [1.0; 3],
    })
    and placed.surface is :bent(lens)
    and lens.bend == 0.0
}

// Returns none for a file that couldn't be read.
pub fn view_of(shoot: Shoot, photo: Size, max_side: Side) -> View? {
  claim (result is none) == (shoot.photos[photo].reading is :unreadable(_))
  claim if result is some(view) {
    is_single_of(view, shoot, photo) and view.layout.max_side == max_side
  }

  survey = try shoot.photos[photo].survey()
  whole = layout.alone(Shot { photo, width: survey.width, height: survey.height })
  View { file_name: saved_name(shoot.photos[photo].name), layout: Layout { ..whole, max_side } }
}

fn saved_name(photo_name: Str) -> Text { "{photo_name.cut_last('.').0}.jpg" }
