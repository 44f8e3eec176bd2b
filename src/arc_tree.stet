// Finds the arcs that are near something, without looking at them all.
//
// The globe is cut in two along a great circle, and so is each part, until only a few arcs pass
// through each. The parts never overlap, however long and close together the arcs are.

must only panic explicitly

import random { Rng }
import vectors { Vec3 }

import ./arc { Arc }
import ./fence { Fence }
import ./piece { Piece, choose_cut, divide, middle_of, pieces_of }
import ./point { Point }

const most_in_a_leaf = 8

// A tree with more nodes than this for each arc is overgrown. Even awkward borders take under 2,
// but arcs that cross can take nodes by the square of their number.
const overgrown_nodes_per_arc = 3

pub type ArcTree {
  // Each node comes just before its descendants, so a search passes over them in one step.
  nodes: List<Node>,

  // A place in each leaf. Those that follow one another are seldom far apart.
  pub readonly middles: List<Point>,
}

// An entry is a node too, so a search finds at most one for each of its steps.
type Node = region(Region) | entry(Entry)

// A part of the globe. Its children are two regions, or entries if it's a leaf, and `fence` holds
// them.
data Region { fence: Fence, descendants: Size, leaves_before: Size }

// `number` is the arc's place in the list that the tree was made from.
data Entry { number: Int, arc: Arc }

// Once the tree is overgrown, `on_overgrowth` gets the numbers of the arcs in each new leaf, and
// can stop the work by failing.
pub fn ArcTree.new<E>(arcs: [Arc], on_overgrowth: fn([Int]) fails E) -> ArcTree fails E {
  // The seed changes no answer, except which of a border's several faults is found first.
  var builder = Builder { arcs, rng: random.new(0) }
  builder.add(pieces_of(arcs), Vec3.zero(), on_overgrowth)
  ArcTree { nodes: take builder.nodes, middles: take builder.middles }
}

data Builder { arcs: [Arc], rng: Rng, nodes: List<Node> = [], middles: List<Point> = [] }

// Adds the region that holds these pieces, and all of its descendants.
// allow(deep-input): Each call cuts off a share of the pieces.
fn Builder.add<E>(
  edit self,
  take pieces: List<Piece>,
  last_cut: Vec3<F64>,
  on_overgrowth: fn([Int]) fails E,
) fails E {
  claim terminates

  (at, count) = (@nodes.size, pieces.size)
  region = Region {
    fence: Fence.around(pieces, last_cut),
    descendants: 0,
    leaves_before: @middles.size,
  }

  @nodes.push(:region(region))
  if count > most_in_a_leaf and choose_cut(pieces, edit @rng) is some(cut) {
    (left, right) = divide(pieces, cut)
    if max(left.size, right.size) >= count { panic("a cut has a whole piece on each side") }

    @add(left, cut, on_overgrowth)
    @add(right, -cut, on_overgrowth)
  } else {
    if @is_overgrown() { on_overgrowth(pieces.map(piece => piece.number)) }
    @fill_leaf(pieces)
  }

  @nodes[at] = :region(Region { ..region, descendants: @nodes.size - at - 1 })
}

fn Builder.is_overgrown(self) -> Bool { @nodes.size > overgrown_nodes_per_arc * @arcs.size }

fn Builder.fill_leaf(edit self, pieces: [Piece]) {
  for piece in pieces {
    arc = @arcs.get(piece.number) else panic("a piece has an arc")
    @nodes.push(:entry(Entry { number: piece.number, arc }))
  }

  @middles.push(middle_of(pieces))
}

// Returns the number of the leaf whose part of the globe has the place.
pub fn ArcTree.leaf_of(self, place: Point) -> Int {
  direction = place.direction()
  var at = 0, leaf = 0
  while at < @nodes.size and @nodes[at] is :region(region) {
    leaf = region.leaves_before
    at += if region.fence.cuts_off(direction) { 1 + region.descendants } else { 1 }
  }

  leaf
}

// Calls `act` with each arc, and its number, in each leaf whose fences pass `may_meet`. An arc that
// was cut is in several leaves, so it may come up more than once.
pub fn ArcTree.visit<E>(self, may_meet: fn(Fence) -> Bool, act: fn(Int, Arc) fails E) fails E {
  var at = 0
  while at < @nodes.size {
    match @nodes[at] {
      :region(region) => if not may_meet(region.fence) { at += region.descendants }
      :entry(entry) => act(entry.number, entry.arc)
    }

    at += 1
  }
}

// Says whether any arc that `visit` would come to passes a test, and stops at the first that does.
pub fn ArcTree.any(self, may_meet: fn(Fence) -> Bool, is_wanted: fn(Arc) -> Bool) -> Bool {
  var at = 0
  while at < @nodes.size {
    match @nodes[at] {
      :region(region) => if not may_meet(region.fence) { at += region.descendants }
      :entry(entry) => if is_wanted(entry.arc) { return true }
    }

    at += 1
  }

  false
}

// Counts the arcs that separate two places.
pub fn ArcTree.count_between(self, one: Point, other: Point) -> Int {
  (start, end) = (one.direction(), other.direction())
  var numbers = List<Int>()
  @visit(
    fence => fence.may_meet_path(start, end),
    (number, arc) => if arc.separates(one, other) { numbers.push(number) },
  )

  // An arc only counts once, however many of its leaves the way passes through.
  numbers.sort()
  numbers.dedup()
  numbers.size
}
