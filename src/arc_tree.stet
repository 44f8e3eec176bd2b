// Finds the arcs that are near something, without looking at them all.
//
// The globe is cut in two along a great circle, and so is each part, until only a few arcs pass
// through each. The parts never overlap, however long and close together the arcs are.

must only panic explicitly

import random { Rng }
import vectors { Vec3 }

import ./arc { Arc }
import ./fence { Fence }
import ./piece { Piece, choose_cut, divide, middle_of, pieces_of }
import ./point { Point }

const most_in_a_leaf = 8

pub type ArcTree {
  // Each node comes just before its descendants, so a search passes over them in one step.
  nodes: List<Node>,

  // A place in each leaf. Those that follow one another are seldom far apart.
  pub readonly middles: List<Point>,
}

// Only a leaf has entries. `fence` holds what's in this node's part of the globe.
data Node { fence: Fence, descendants: Size, leaves_before: Size, entries: List<Entry> }

// `number` is the arc's place in the list that the tree was made from.
data Entry { number: Int, arc: Arc }

// Arcs that cross can need leaves by the square of their number. So once the tree is large, `check`
// gets the numbers of each two arcs that share a new leaf, and can stop the work by failing.
pub fn ArcTree.new<E>(arcs: [Arc], check: fn(Int, Int) fails E) -> ArcTree fails E {
  // The seed changes no answer.
  var tree = ArcTree { nodes: [], middles: [] }, rng = random.new(0)
  tree.add(arcs, pieces_of(arcs), Vec3.zero(), edit rng, check)
  tree
}

// allow(deep-input): Each call cuts off a share of the pieces.
fn ArcTree.add<E>(
  edit self,
  arcs: [Arc],
  take pieces: List<Piece>,
  last_cut: Vec3<F64>,
  edit rng: Rng,
  check: fn(Int, Int) fails E,
) fails E {
  claim terminates

  (at, count, fence) = (@nodes.size, pieces.size, Fence.around(pieces, last_cut))
  if count > most_in_a_leaf and choose_cut(pieces, edit rng) is some(cut) {
    (left, right) = divide(pieces, cut)
    if max(left.size, right.size) >= count { panic("a cut has a whole piece on each side") }

    @nodes.push(Node { fence, descendants: 0, leaves_before: @middles.size, entries: [] })
    @add(arcs, left, cut, edit rng, check)
    @add(arcs, right, -cut, edit rng, check)
    @nodes[at].descendants = @nodes.size - at - 1
    return
  }

  if at > arcs.size {
    for later, piece in pieces {
      for earlier in pieces[..later] { check(earlier.number, piece.number) }
    }
  }

  entries = pieces.map(piece => {
    Entry { number: piece.number, arc: arcs.get(piece.number) else panic("a piece has an arc") }
  })

  @nodes.push(Node { fence, descendants: 0, leaves_before: @middles.size, entries })
  @middles.push(middle_of(pieces))
}

// Returns the number of the leaf whose part of the globe has the place.
pub fn ArcTree.leaf_of(self, place: Point) -> Int {
  direction = place.direction()
  var at = 0, leaf = 0
  while at < @nodes.size {
    node = @nodes[at]
    leaf = node.leaves_before
    if node.fence.cuts_off(direction) {
      at += 1 + node.descendants
    } else if node.descendants > 0 {
      at += 1
    } else {
      break
    }
  }

  leaf
}

// Calls `visit` with the arcs in each leaf whose fences pass `may_meet`, until it returns true. An
// arc may be in several. Returns the number of the arc that it stopped at.
pub fn ArcTree.search(self, may_meet: fn(Fence) -> Bool, visit: fn(Int, Arc) -> Bool) -> Int? {
  var at = 0
  while at < @nodes.size {
    node = @nodes[at]
    if may_meet(node.fence) {
      for entry in node.entries {
        if visit(entry.number, entry.arc) { return entry.number }
      }

      at += 1
    } else {
      at += 1 + node.descendants
    }
  }

  none
}

// Counts the arcs that separate two places.
pub fn ArcTree.count_between(self, one: Point, other: Point) -> Int {
  (start, end) = (one.direction(), other.direction())
  var numbers = List<Int>()
  _ = @search(
    fence => fence.may_meet_path(start, end),
    (number, arc) => {
      if arc.separates(one, other) { numbers.push(number) }
      false
    },
  )

  numbers.sort()
  numbers.dedup()
  numbers.size
}
