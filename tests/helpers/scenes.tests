// Places to store, and a shape of each kind to search them with.
import random
import spherecells { BoundingBox, Circle, Position }

import ./drawings { Sheet, tidy_scribble }

// The shapes' borders pass through some of the places.
pub data Scene {
  places: List<Position>,
  circle: Circle,
  box: BoundingBox,
  rings: List<List<Position>>,
}

pub fn draw_scene(sheet: Sheet, edit rng: random.Rng) -> Scene {
  places = sheet.half_steps(7)
  (a, b) = (places[rng.below(places.size)], places[rng.below(places.size)])
  rings = sheet.rings(tidy_scribble(edit rng))
  Scene { places, circle: Circle(a, a.distance_to(b)), box: box_between(a, b), rings }
}

// It runs eastward from `a` to `b`.
pub fn box_between(a: Position, b: Position) -> BoundingBox {
  BoundingBox(min(a.latitude, b.latitude), a.longitude, max(a.latitude, b.latitude), b.longitude)
}
