// Finds the nodes that a change to an inherited property has to touch. A descendant follows the
// changed node unless it has its own value, or is below one that has.

import masks { bitmask_x64 }
import ./marks { Marks, nodes_per_tile }
import ./set_bits { SetBits }
import ./tree { NodeId, Tree, top }
import ./walk { Walk, walk_lookahead }

// The changed node, and the marks that say if a node has its own value and if it holds the group.
internal data Change { root: NodeId, own_bit: u32, held_bit: u32 }

// These are kept from one change to the next, to reuse their memory.
internal data Affected {
  // The root, and the followers that hold their group. The other followers borrow from these.
  holders: List<NodeId> = [],

  // The children of the root or a follower that have their own value, in a group that they borrow.
  borrowers: List<NodeId> = [],
  stack: List<NodeId> = [],
}

// What a sweep knows about a node.
const stays: u8 = 0
const follows: u8 = 1
const unknown: u8 = 2

// A sweep of the whole tree is several times faster for each node than a walk, so a walk that gets
// long gives way to one. It does so sooner if it starts from what may be the page's root.
internal inline fn Affected.find(edit self, tree: Tree, marks: Marks, change: Change) {
  longest_walk = 8 + tree.parents.size / if tree.parent(change.root) == top { 32 } else { 8 }
  if not @walk(tree, marks, change, longest_walk) { @sweep(tree.parents, marks, change) }
}

inline fn Affected.start(edit self, root: NodeId) {
  @holders.clear()
  @holders.push(root)
  @borrowers.clear()
}

// Returns false if it ran out of steps.
inline fn Affected.walk(edit self, tree: Tree, marks: Marks, change: Change, steps: Int) -> Bool {
  @start(change.root)
  var cursor = Walk(tree, edit @stack, change.root)
  for _ in 0..steps {
    node = cursor.node
    if node == top { return true }

    marks.prefetch(Int(node) + walk_lookahead, change.own_bit / 64)
    marks.prefetch(Int(node) + walk_lookahead, change.held_bit / 64)
    if marks.has(node, change.own_bit) {
      if not marks.has(node, change.held_bit) { @borrowers.push(node) }
      cursor.step(tree, edit @stack, enters: false)
    } else {
      if marks.has(node, change.held_bit) { @holders.push(node) }
      cursor.step(tree, edit @stack, enters: true)
    }
  }

  false
}

// Visits every node in the order of their ids, which mostly puts a parent before its children.
simd fn Affected.sweep(edit self, parents: [NodeId], marks: Marks, change: Change) {
  Change { root, own_bit, held_bit } = change
  @start(root)
  var states = List.filled(parents.size, unknown)
  states[top] = stays
  states[root] = follows
  for first in 0..parents.size by nodes_per_tile {
    later = first + 4 * nodes_per_tile
    marks.prefetch_tile(later, own_bit / 64)
    marks.prefetch_tile(later, held_bit / 64)
    for at in 0..nodes_per_tile by 16 { parents.prefetch(later + at) }

    (owning, holding) = (marks.in_tile(u32(first), own_bit), marks.in_tile(u32(first), held_bit))
    tile_parents = parents[first..].first_items(nodes_per_tile)
    var reached = [stays; nodes_per_tile], inheriting = ~owning
    for at, parent in tile_parents {
      if states[parent] == unknown { resolve(edit states, parents, marks, own_bit, parent) }
      reached[at] = states[parent]
      if first + at != root { states[first + at] = reached[at] & u8.wrap(inheriting) }
      inheriting >>= 1
    }

    below_follower = bitmask_x64(at => reached[at] == follows)
    for at in SetBits(below_follower & holding & ~owning) { @holders.push(u32(first + at)) }
    for at in SetBits(below_follower & owning & ~holding) { @borrowers.push(u32(first + at)) }
  }
}

// Works out the state of a node that the sweep hasn't come to yet, and those of its ancestors.
fn resolve(edit states: [u8], parents: [NodeId], marks: Marks, own_bit: u32, node: NodeId) {
  var path = List<NodeId>(), ancestor = node
  while states[ancestor] == unknown {
    path.push(ancestor)
    ancestor = parents[ancestor]
  }

  for at in reverse path {
    states[at] = if marks.has(at, own_bit) { stays } else { states[parents[at]] }
  }
}
