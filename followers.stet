// Finds the nodes that a change to an inherited property has to touch. A descendant follows the
// changed node unless it has its own value, or is below one that has.

part proofs/followers

import masks { bitmask_x64 }
import ./marks { Marks, nodes_per_tile }
import ./node_set { NodeSet, covers }
import ./repeats { has_no_repeats }
import ./set_bits { SetBits }
import ./tree { NodeId, Tree, top }
import ./walk { Walk, walk_lookahead }

// The changed node, and the marks that say if a node has its own value and if it holds the group.
// Only a frame needs a list of all the followers.
internal data Change { root: NodeId, own_bit: u32, held_bit: u32, lists_followers: Bool }

// These are kept from one change to the next, to reuse their memory.
internal data Affected {
  // The root, and the followers that hold their group. The other followers borrow from these.
  holders: List<NodeId> = [],

  // The children of the root or a follower that have their own value, in a group that they borrow.
  borrowers: List<NodeId> = [],

  // The root and all of its followers, if they were asked for.
  followers: NodeSet = NodeSet.new(),
  stack: List<NodeId> = [],
}

// What a sweep knows about a node.
const stays: u8 = 0
const follows: u8 = 1
const unknown: u8 = 2

// A sweep of the whole tree is several times faster for each node than a walk, so a walk that gets
// long gives way to one. It does so sooner if it starts from what may be the page's root.
internal inline fn Affected.find(edit self, tree: Tree, marks: Marks, change: Change) {
  proved require tree.is_valid(), tree.is_live(change.root)

  claim @is_exact(tree, marks, change)

  longest_walk = 8 + tree.parents.size / if tree.parent(change.root) == top { 32 } else { 8 }
  if not @walk(tree, marks, change, longest_walk) { @sweep(tree, marks, change) }
}

inline fn Affected.start(edit self, change: Change) {
  @holders.clear()
  @holders.push(change.root)
  @borrowers.clear()
  if change.lists_followers { @followers.reset_to(change.root) }
}

// Returns false if it ran out of steps.
inline fn Affected.walk(edit self, tree: Tree, marks: Marks, change: Change, steps: Int) -> Bool {
  proved require tree.is_valid(), tree.is_live(change.root)

  claim if result { @is_exact(tree, marks, change) }

  @start(change)
  var cursor = Walk(tree, edit @stack, change.root)
  for _ in 0..steps {
    invariant cursor.is_valid(tree, @stack)
      and cursor.is_in_order(tree)
      and has_no_repeats(@holders)
    invariant every each: NodeId {
      @lists_rightly(tree, marks, change, each, cursor.has_visited(tree, each))
    }

    invariant every each: NodeId {
      cursor.has_entered(each)
        == (each == change.root
          or (cursor.has_visited(tree, each) and change.reaches(tree, marks, each)))
    }

    node = cursor.node
    if node == top {
      prove every each: NodeId {
        if change.reaches(tree, marks, each) { cursor.has_entered(each) }
      } by {
        follower_was_entered(cursor, tree, marks, change, each)
      }

      return true
    }

    marks.prefetch(Int(node) + walk_lookahead, change.own_bit / 64)
    marks.prefetch(Int(node) + walk_lookahead, change.held_bit / 64)
    (owns, holds) = (marks.has(node, change.own_bit), marks.has(node, change.held_bit))
    cursor.step(tree, edit @stack, enters: not owns)
    if owns and not holds { @borrowers.push(node) }
    if holds and not owns { @holders.push(node) }
    if change.lists_followers and not owns { @followers.add(node) }
  }

  false
}

// Visits every node in the order of their ids, which mostly puts a parent before its children.
simd fn Affected.sweep(edit self, tree: Tree, marks: Marks, change: Change) {
  proved require tree.is_rooted(), tree.is_live(change.root)

  claim @is_exact(tree, marks, change)

  Change { root, own_bit, held_bit, .. } = change
  @start(change)
  var states = List.filled(tree.parents.size, unknown)
  states[top] = stays
  states[root] = follows
  for tile in 0..tree.parents.size.ceil_div(nodes_per_tile) {
    invariant are_right(states, tree, marks, change) and has_no_repeats(@holders)
    invariant every node: NodeId {
      @lists_rightly(tree, marks, change, node, node < tile * nodes_per_tile)
    }

    first = u32(tile * nodes_per_tile)
    later = Int(first) + 4 * nodes_per_tile
    marks.prefetch_tile(later, own_bit / 64)
    marks.prefetch_tile(later, held_bit / 64)
    for at in 0..nodes_per_tile by 16 { tree.parents.prefetch(later + at) }

    (owning, holding) = (marks.in_tile(first, own_bit), marks.in_tile(first, held_bit))
    below_follower = sweep_tile(edit states, tree, marks, change, first, owning)
    push_each(edit @holders, first, below_follower & holding & ~owning)
    push_each(edit @borrowers, first, below_follower & owning & ~holding)
    if change.lists_followers { @followers.add_tile(first, below_follower & ~owning) }
  }
}

// Works out the states of a tile's nodes, and returns a mask of those whose parents follow.
inline fn sweep_tile(
  edit states: [u8],
  tree: Tree,
  marks: Marks,
  change: Change,
  first: NodeId,
  owning: u64,
) -> u64 {
  proved require tree.is_rooted(), tree.is_live(change.root), are_right(states, tree, marks, change)
  proved require every at in 0..nodes_per_tile {
    has_bit(owning, at) == marks.is_set(first + at, change.own_bit)
  }

  claim are_right(states, tree, marks, change)
  claim every node: NodeId {
    has_bit(result, node - first)
      == (first <= node < first + nodes_per_tile
        and change.reaches(tree, marks, tree.parent_of(node)))
  }

  var reached = [stays; nodes_per_tile], inheriting = ~owning
  for at, parent in tree.parents[first..].first_items(nodes_per_tile) {
    invariant are_right(states, tree, marks, change)
    invariant at == nodes_per_tile or inheriting == ~owning >> at
    invariant every k in 0..nodes_per_tile {
      reached[k] == u8(k < at and change.reaches(tree, marks, tree.parents[first + k]))
    }

    if states[parent] == unknown { resolve(edit states, tree, marks, change, parent) }
    reached[at] = states[parent]
    prove reached[at] & u8.wrap(inheriting) == if has_bit(owning, at) { stays } else { reached[at] }
    if first + at != change.root { states[first + at] = reached[at] & u8.wrap(inheriting) }

    inheriting >>= 1
  }

  bitmask_x64(at => reached[at] == follows)
}

inline fn push_each(edit nodes: List<NodeId>, first: NodeId, mask: u64) {
  claim every node: NodeId {
    nodes.has(node) == ((old nodes).has(node) or has_bit(mask, node - first))
  }

  claim if has_no_repeats(old nodes)
      and every node in old nodes { not has_bit(mask, node - first) } {
    has_no_repeats(nodes)
  }

  for at in SetBits(mask) {
    invariant every k in 0..64 {
      if has_bit(_rest.mask, k) { has_bit(mask, k) }
    }

    invariant every node: NodeId {
      is_done = has_bit(mask, node - first) and not has_bit(_rest.mask, node - first)
      nodes.has(node) == ((old nodes).has(node) or is_done)
    }

    nodes.push(u32(first + at))
  }
}

// Works out the state of a node that the sweep hasn't come to yet, and those of its ancestors.
fn resolve(edit states: [u8], tree: Tree, marks: Marks, change: Change, node: NodeId) {
  proved require tree.is_rooted(), tree.is_live(change.root), are_right(states, tree, marks, change)

  claim are_right(states, tree, marks, change) and states.get(node) != unknown

  var path = List<NodeId>(), ancestor = node
  while states[ancestor] == unknown {
    invariant (path.first() else ancestor) == node
    invariant every at, each in path {
      each != change.root and tree.parent_of(each) == (path.get(at + 1) else ancestor)
    }

    path.push(ancestor)
    ancestor = tree.parent(ancestor)
  }

  for at, each in reverse path {
    invariant are_right(states, tree, marks, change)
      and states.get(path.get(at) else ancestor) != unknown

    states[each] = if marks.has(each, change.own_bit) { stays } else { states[tree.parent(each)] }
  }
}
