// One group of photos, with all that its view is planned from.
import ./copies
import ./edges
import ./exposure
import ./flat_layout
import ./joins { Join, Trusted }
import ./layout { Layout, Shot }
import ./listing
import ./overlaps { Overlap }
import ./pictures { Side }
import ./surveys { Survey }
import ./trust
import ./weights

// `photos` has each one's number in the shoot. Joins, and every list that has an item for each of a
// group's photos, go by their positions there.
pub type Group { pub readonly photos: List<Size>, surveys: List<Survey>, trusted: Trusted }

// `all_overlaps` has the whole shoot's, whether they join their photos or not.
pub fn Group.new(photos: [Size], surveys: [Survey], all_overlaps: [Overlap]) -> Group {
  require surveys.size == photos.size
  claim result.photos == photos

  own_joins = all_overlaps.filter_map(overlap => join_within(photos, overlap))
  Group { photos, surveys, trusted: trust.ranked(surveys, copies.pinned(surveys, own_joins)) }
}

fn join_within(photos: [Size], overlap: Overlap) -> Join? {
  if not overlap.joins() { return none }
  (first, second) = (try photos.find(overlap.first), try photos.find(overlap.second))
  Join { first, second, consensus: overlap.consensus }
}

// A view shows the whole of every photo, or is made ready for a listing.
pub type Style = whole | listing(max_side: Side)

pub fn Group.layout(self, style: Style) -> Layout {
  claim every photo: Int {
    result.times_placed(photo) == @photos.count(each => each == photo)
  }

  match style {
    :whole => flat_layout.arrange(@shots(), @trusted)
    :listing(max_side) => {
      seen = @surveys.map(survey => edges.find(survey.thumbnail.picture.green))
      Layout { ..listing.arrange(@shots(), @trusted, seen), max_side }
    }
  }
}

fn Group.shots(self) -> List<Shot> {
  claim every photo: Int {
    result.count(shot => shot.photo == photo) == @photos.count(each => each == photo)
  }

  gains = exposure.gains(@surveys, @trusted.best_first)
  own_weights = weights.for_sizes(@surveys.map(survey => survey.width * survey.height))
  var shots = List<Shot>()
  for at, photo in @photos {
    Survey { width, height, .. } = @surveys[at]
    shots.push(Shot { photo, width, height, gain: gains[at], weight: own_weights[at] })
  }

  shots
}
