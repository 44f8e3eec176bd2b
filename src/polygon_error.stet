// Why a polygon is refused, and where.
import ./position { Position }

// The corner that was given as `rings[ring][index]`.
pub data Corner { ring: Int, index: Int, position: Position }

pub Corner is Shown {
  fn text(self) -> Text { "corner {@index} {@position}" }
}

pub data Edge { from: Corner, to: Corner }

pub Edge is Shown {
  fn text(self) -> Text { "ring {@from.ring}'s edge from {@from} to {@to}" }
}

pub type PolygonError =
  | no_rings
  | too_few_corners(ring: Int)
  | comes_back(first: Corner, again: Corner)
  | opposite_points(Edge)
  | edges_cross(Edge, Edge)
  | edges_touch(Edge, Edge)
  | half_the_globe(ring: Int)

pub PolygonError is Shown {
  fn text(self) -> Text {
    match self {
      :no_rings => "a polygon needs a ring"
      :too_few_corners(ring) => "ring {ring} has fewer than three corners"
      :comes_back(first, again) => "ring {first.ring} comes back to {first} at corner {again.index}"
      :opposite_points(edge) => "{edge} joins opposite points of the globe"
      :edges_cross(one, other) => "{one} crosses {other}"
      :edges_touch(one, other) => "{one} touches {other}"
      :half_the_globe(ring) => "ring {ring} encloses half the globe, so neither side is the smaller"
    }
  }
}
