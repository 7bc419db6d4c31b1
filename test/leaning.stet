// Measures how far a saved view leans, by the long, steep edges in it.
import /src/edges { Edge }
import /src/pictures { Picture }
import ./checks { check }

pub fn long_edges(view: Picture) -> List<Edge> {
  edges.find(view.shrunk_to(view.width() / 2).green).filter(edge => edge.rows >= 40)
}

// `most_lean` is in degrees.
pub fn check_upright(name: Str, verticals: [Edge], most_lean: F64) {
  check(verticals.size >= 3, "verticals in {name}")
  for edge in verticals {
    lean = (edge.bottom.x - edge.top.x).atan2(edge.bottom.y - edge.top.y).to_degrees()
    check(lean.abs() <= most_lean, "{name} to be upright, but {edge} leans {lean} degrees")
  }
}
