// Finds the arcs of a border that are near something, and which side of them a place is on, without
// looking at them all.
//
// The globe is cut in two along a great circle, and so is each part, until only a few arcs pass
// through each. The parts never overlap, however long and close together the arcs are.
//
// A place is judged by how many arcs lie between it and an anchor, which is a place whose answer is
// known. That count is exact.

must only panic explicitly

import random { Rng }
import vectors { Vec3 }

import ./arc { Arc }
import ./fence { Fence }
import ./piece { Piece, choose_cut, divide, middle_of, pieces_of }
import ./point { Point }

const most_in_a_leaf = 8

// Even awkward borders take fewer nodes than this for each arc.
const ample_nodes_per_arc = 2

// A tree with more than this is overgrown. Arcs that cross can take nodes by the square of their
// number.
const overgrown_nodes_per_arc = 3

pub type ArcTree {
  // Each node comes just before its descendants, so a search passes over them in one step.
  nodes: List<Node>,

  // There's one in each leaf. Those that follow one another are seldom far apart.
  anchors: List<Anchor>,
}
  claim not @anchors.is_empty() and have_anchors(@nodes, @anchors.size)

spec fn have_anchors(nodes: [Node], anchor_count: Int) -> Bool {
  every node in nodes {
    if node is :region(region) { region.anchor < anchor_count }
  }
}

// A place whose side of the border is known, once `mark_inside` has been called.
data Anchor { point: Point, is_inside: Bool = false }

// An entry is a node too, so a search finds at most one for each of its steps.
type Node = region(Region) | entry(Entry)

// A part of the globe. Its children are two regions, or entries if it's a leaf, and `fence` holds
// them. `anchor` is the index of the anchor in its first leaf.
data Region { fence: Fence, descendants: Size, anchor: Size }

// `number` is the arc's place in the list that the tree was made from.
data Entry { number: Int, arc: Arc }

// Once the tree is overgrown, `on_overgrowth` gets the numbers of the arcs in each new leaf, and
// can stop the work by failing.
pub fn ArcTree.new<E>(arcs: [Arc], on_overgrowth: fn([Int]) fails E) -> ArcTree fails E {
  // The seed changes no answer, except which of a border's several faults is found first.
  var builder = Builder { arcs, rng: random.new(0) }
  builder.nodes.reserve(ample_nodes_per_arc * arcs.size)
  builder.add(pieces_of(arcs), Vec3.zero(), on_overgrowth)
  ArcTree { nodes: take builder.nodes, anchors: take builder.anchors }
}

data Builder { arcs: [Arc], rng: Rng, nodes: List<Node> = [], anchors: List<Anchor> = [] }

// Adds the region that holds these pieces, and all of its descendants.
// allow(deep-input): Each call cuts off a share of the pieces.
fn Builder.add<E>(
  edit self,
  take pieces: List<Piece>,
  last_cut: Vec3<F64>,
  on_overgrowth: fn([Int]) fails E,
) fails E {
  claim terminates
  claim if succeeds and have_anchors(old @nodes, old @anchors.size + 1) {
    @anchors.size > old @anchors.size and have_anchors(@nodes, @anchors.size)
  }

  (at, count) = (@nodes.size, pieces.size)
  region = Region { fence: Fence.around(pieces, last_cut), descendants: 0, anchor: @anchors.size }

  @nodes.push(:region(region))
  if count > most_in_a_leaf and choose_cut(pieces, edit @rng) is some(cut) {
    (left, right) = divide(pieces, cut)
    if max(left.size, right.size) >= count { panic("a cut has a whole piece on each side") }

    @add(left, cut, on_overgrowth)
    @add(right, -cut, on_overgrowth)
  } else {
    if @is_overgrown() { on_overgrowth(pieces.map(piece => piece.number)) }
    @fill_leaf(pieces)
  }

  @nodes[at] = :region(Region { ..region, descendants: @nodes.size - at - 1 })
}

fn Builder.is_overgrown(self) -> Bool { @nodes.size > overgrown_nodes_per_arc * @arcs.size }

fn Builder.fill_leaf(edit self, pieces: [Piece]) {
  for piece in pieces {
    arc = @arcs.get(piece.number) else panic("a piece has an arc")
    @nodes.push(:entry(Entry { number: piece.number, arc }))
  }

  @anchors.push(Anchor { point: middle_of(pieces) })
}

// Settles which side of the border is the inside, by asking `is_inside` about just one place. The
// arcs have to make closed rings.
pub fn ArcTree.mark_inside(edit self, is_inside: fn(Point) -> Bool) {
  @anchors[0].is_inside = is_inside(@anchors[0].point)
  for at in 1..@anchors.size {
    @anchors[at].is_inside = @is_inside_by(@anchors[at - 1], @anchors[at].point)
  }
}

// Says whether a place is on the side that was marked as inside. Any anchor would give the same
// answer, but the one in the place's own leaf has only a few arcs to count.
pub fn ArcTree.is_inside(self, place: Point) -> Bool { @is_inside_by(@anchor_near(place), place) }

fn ArcTree.is_inside_by(self, anchor: Anchor, place: Point) -> Bool {
  anchor.is_inside != (@count_between(anchor.point, place) % 2 == 1)
}

// Returns the anchor of the leaf whose part of the globe has the place. Reading an anchor at each
// level keeps the `if` a real branch, which makes `contains` a tenth faster on a long border.
fn ArcTree.anchor_near(self, place: Point) -> Anchor {
  direction = place.direction()
  var at = 0, anchor = @anchors[0]
  while at < @nodes.size and @nodes[at] is :region(region) {
    if region.fence.cuts_off(direction) {
      at += region.descendants
    } else {
      anchor = @anchors[region.anchor]
    }

    at += 1
  }

  anchor
}

// Calls `act` with each arc, and its number, in each leaf whose fences pass `may_meet`. An arc that
// was cut is in several leaves, so it may come up more than once.
pub fn ArcTree.visit<E>(self, may_meet: fn(Fence) -> Bool, act: fn(Int, Arc) fails E) fails E {
  var at = 0
  while at < @nodes.size {
    match @nodes[at] {
      :region(region) => if not may_meet(region.fence) { at += region.descendants }
      :entry(entry) => act(entry.number, entry.arc)
    }

    at += 1
  }
}

// Says whether any arc that `visit` would come to passes a test, and stops at the first that does.
pub fn ArcTree.any(self, may_meet: fn(Fence) -> Bool, is_wanted: fn(Arc) -> Bool) -> Bool {
  var at = 0
  while at < @nodes.size {
    match @nodes[at] {
      :region(region) => if not may_meet(region.fence) { at += region.descendants }
      :entry(entry) => if is_wanted(entry.arc) { return true }
    }

    at += 1
  }

  false
}

// Counts the arcs that separate two places.
fn ArcTree.count_between(self, one: Point, other: Point) -> Int {
  (start, end) = (one.direction(), other.direction())
  var numbers = List<Int>()
  @visit(
    fence => fence.may_meet_path(start, end),
    (number, arc) => if arc.separates(one, other) { numbers.push(number) },
  )

  // An arc only counts once, however many of its leaves the way passes through.
  numbers.sort()
  numbers.dedup()
  numbers.size
}
