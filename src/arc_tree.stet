// Finds the arcs that are near something, without looking at them all.

must only panic explicitly

import ./arc { Arc }
import ./block { Block }

const most_in_a_leaf = 8

// Each node comes just before its descendants, so a search passes over them in one step.
pub type ArcTree { nodes: List<Node> }

// Only a leaf has entries. `block` holds those, or else its descendants' entries.
data Node { block: Block, descendants: Size, entries: List<Entry> }

// `number` is the arc's place in the list that the tree was made from.
data Entry { number: Int, arc: Arc }

pub fn ArcTree.new(arcs: [Arc]) -> ArcTree {
  // Cells with close numbers are close on the ground.
  var order = List.filled_by(arcs.size, number => (arcs[number].cell_along(0.5).id, number))
  order.sort_by_int(pair => pair.0)

  var tree = ArcTree { nodes: [] }
  tree.add(order.map(((_, number)) => Entry { number, arc: arcs[number] }))
  tree
}

// allow(deep-input): Each call halves the entries.
fn ArcTree.add(edit self, entries: [Entry]) {
  claim terminates

  arcs = entries.map(entry => entry.arc)
  longest = arcs.max_by(arc => (arc.end - arc.start).length_squared()) else return
  block = Block.around(arcs, longest)
  if entries.size <= most_in_a_leaf {
    @nodes.push(Node { block, descendants: 0, entries })
    return
  }

  at = @nodes.size
  @nodes.push(Node { block, descendants: 0, entries: [] })
  @add(entries[..entries.size / 2])
  @add(entries[entries.size / 2..])
  @nodes[at].descendants = @nodes.size - at - 1
}

// Calls `visit` with each arc that's in the block, and with some that are only near it, until it
// returns true. Returns the number of the arc that it stopped at.
pub fn ArcTree.search(self, block: Block, visit: fn(Int, Arc) -> Bool) -> Int? {
  var at = 0
  while at < @nodes.size {
    node = @nodes[at]
    if node.block.may_meet(block) {
      for entry in node.entries {
        if visit(entry.number, entry.arc) { return entry.number }
      }

      at += 1
    } else {
      at += 1 + node.descendants
    }
  }

  none
}
