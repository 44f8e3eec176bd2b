// What a search needs of the part of the globe that it looks in.
import ./cell { Cell }
import ./position { Position }
import ./square { max_level }

// How a cell lies against a shape. `partial` means that the shape's border crosses it, or comes too
// close to tell.
pub type Relation = outside | partial | inside

// A cell has to clear a border by this many radians to count as inside or outside. That's 0.64
// micrometers on the ground, and about a hundred times what rounding can move either of them.
pub const margin = 1e-13

// A circle, a box or a polygon. A function that takes `any Shape` serves all three.
pub trait Shape {
  contains(self, position: Position) -> Bool uses nothing

  // `inside` and `outside` can be relied on for every position in the cell. A cell that's within a
  // micrometer of the border may be `partial` without crossing it.
  relation_to(self, cell: Cell) -> Relation uses nothing
    claim never panics
    claim terminates
}

// Says that none of a place's cells is judged to be on the other side of the border from the place.
//
// That's all that the laws in covering/ assume of a circle, a box or a polygon. The prover can't
// follow sines and cosines, so each shape states it as a tested claim, `cells_always_agree`.
// This is code, and not a spec function, so that tests can try the very thing that proofs assume.
internal fn cells_agree(shape: any Shape, place: Position) -> Bool {
  other_side: Relation = if shape.contains(place) { :outside } else { :inside }
  every level in 0..=max_level { shape.relation_to(Cell.at(place, level)) != other_side }
}
