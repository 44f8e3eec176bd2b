// Circles on the globe, of any size from a point to all of it.
import math { pi }

import ./cap { Cap }
import ./cell { Cell }
import ./position { Position, earth_radius }
import ./shape { Relation, Shape, cells_agree }

// The positions within `radius` meters of `center`, along the ground.
pub type Circle { pub readonly center: Position, pub readonly radius: F64, form: Form }
  // `contains` goes by the center and the radius, and `relation_to` by the form, so a form that's
  // out of date would make coverings miss places.
  claim @radius >= 0.0 and identical(@form, form_of(@center, @radius))

// A circle that takes in more than half of the globe is kept as the cap that it leaves out.
type Form = within(Cap) | all_but(Cap) | everywhere

pub data BadRadius { radius: F64 }

pub BadRadius is Shown {
  fn text(self) -> Text { "a radius has to be 0 or more, and {@radius} isn't" }
}

// A radius that reaches the far side of the globe, or past it, takes in everything.
pub fn Circle.new(center: Position, radius: F64) -> Circle fails BadRadius {
  claim never panics
  claim succeeds == (radius >= 0.0)
  claim if succeeds { result.center == center and result.radius == radius }

  if radius.is_nan() or radius < 0.0 { fail BadRadius { radius } }

  Circle { center, radius, form: form_of(center, radius) }
}

fn form_of(center: Position, radius: F64) -> Form {
  require radius >= 0.0

  claim never panics

  angle = radius / earth_radius
  if angle <= pi / 2.0 {
    :within(Cap(center.direction(), angle))
  } else if radius < pi * earth_radius {
    // This is the last float short of the far side, whose own angle rounds to more than pi.
    prove radius <= 20_015_114.442_035_92
    :all_but(Cap(-center.direction(), pi - angle))
  } else {
    :everywhere
  }
}

// The rim counts as part of the circle.
pub fn Circle.contains(self, position: Position) -> Bool {
  @center.distance_to(position) <= @radius
}

// `inside` and `outside` can be relied on for every position in the cell. A cell that's within a
// micrometer of the rim may be `partial` without crossing it.
pub fn Circle.relation_to(self, cell: Cell) -> Relation {
  match @form {
    :within(cap) => cap.relation_to(cell.square())
    :all_but(cap) => opposite(cap.relation_to(cell.square()))
    :everywhere => :inside
  }
}

table opposite(relation: Relation) -> Relation {
  :outside => :inside
  :partial => :partial
  :inside  => :outside
}

pub Circle is Shape {
  fn contains(self, position: Position) -> Bool { @contains(position) }
  fn relation_to(self, cell: Cell) -> Relation { @relation_to(cell) }
}

// The assumption in shape.stet, for a circle. circle.tests tries it at the rim.
pub proof fn cells_always_agree(center: Position, radius: F64, place: Position) {
  tested claim if Circle(center, radius) returns circle { cells_agree(circle, place) }
}
