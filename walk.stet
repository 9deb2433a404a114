// Visits a node's descendants in document order, and can pass over any subtree.

import ./repeats { has_no_repeats }
import ./tree { NodeId, Tree, top }

// A subtree's nodes tend to be in order, so a walk prefetches the one that's this far ahead.
internal const walk_lookahead = 40

// The caller keeps the stack, to reuse its memory. That also lets the rest stay in registers.
internal type Walk {
  // The node that's being visited, or the top once the walk has ended.
  internal readonly node: NodeId,

  // This many of the stack's items are siblings that it has yet to come back to. The first is
  // always the top, which ends it.
  depth: Int,
  stack: ProofOnly<List<NodeId>>,
  internal readonly root: ProofOnly<NodeId>,

  // Each node that has been entered, and the depth at which its children are visited.
  entered: ProofOnly<SpecMap<NodeId, Int>>,
}

internal inline fn Walk.new(tree: Tree, edit stack: List<NodeId>, root: NodeId) -> Walk {
  proved require tree.is_valid(), tree.is_live(root)

  claim result.is_valid(tree, stack) and result.root == root and result.is_in_order(tree)
  claim every node: NodeId {
    result.has_entered(node) == (node == root) and not result.has_visited(tree, node)
  }

  stack.grow_to(1, top)
  stack[0] = top
  node = tree.first_child(root)
  Walk {
    node,
    depth: Int(node != top),
    stack: proof_only(stack),
    root: proof_only(root),
    entered: proof_only(SpecMap<NodeId, Int>().with_entry(root, 1)),
  }
}

// Goes into this node's descendants, or passes over them. The shape of a page can't be predicted,
// so it chooses the next node without a branch.
internal inline fn Walk.step(edit self, tree: Tree, edit stack: List<NodeId>, enters: Bool) {
  proved require tree.is_valid(), @is_valid(tree, stack), @node != top

  claim @is_valid(tree, stack) and @is_in_order(tree)
  claim every node: NodeId {
    @has_entered(node) == ((old self).has_entered(node) or (enters and node == old @node))
  }

  claim every node: NodeId {
    @has_visited(tree, node) == ((old self).has_visited(tree, node) or node == old @node)
  }

  prove @entered.get(tree.parent_of(@waiting_at(@depth))) == @depth
  prove not @has_visited(tree, @node) and not @has_entered(@node) and not @has_entered(top)
  tree.prefetch_links(Int(@node) + walk_lookahead)
  if @depth == stack.size { stack.push(top) }
  (first_child, next) = (tree.first_child(@node), tree.next_sibling(@node))
  stack[@depth] = next
  @stack = proof_only(stack)
  @depth += Int(next != top)
  after = stack[@depth - 1]
  if enters {
    @entered = proof_only(@entered.with_entry(@node, @depth))
    @node = first_but_top(first_child, after)
    @depth -= Int(first_child == top)
  } else {
    @node = after
    @depth -= 1
  }

  prove every depth in 1..old @depth { @waiting_at(depth) == (old self).waiting_at(depth) }
  prove every depth in 1..@depth + 1 { @entered.get(tree.parent_of(@waiting_at(depth))) == depth }
  prove every node: NodeId {
    @has_visited(tree, node) == ((old self).has_visited(tree, node) or node == old @node)
  }
}

inline fn first_but_top(first: NodeId, second: NodeId) -> NodeId {
  claim result == if first == top { second } else { first }

  first | (second & (0 -% u32(first == top)))
}

// Lists a node and its descendants.
internal fn list_subtree(
  tree: Tree,
  edit stack: List<NodeId>,
  root: NodeId,
  edit nodes: List<NodeId>,
) {
  proved require tree.is_valid(), tree.is_live(root)

  claim tree.is_subtree(root, nodes)

  nodes.clear()
  nodes.push(root)
  var walk = Walk(tree, edit stack, root)
  while walk.node != top {
    invariant walk.is_valid(tree, stack) and walk.is_in_order(tree) and has_no_repeats(nodes)
    invariant every node: NodeId { nodes.has(node) == walk.has_entered(node) }
    invariant every node: NodeId {
      walk.has_entered(node) == (node == root or walk.has_visited(tree, node))
    }

    nodes.push(walk.node)
    walk.step(tree, edit stack, enters: true)
  }

  prove every node: NodeId { nodes.has(node) == tree.is_under(node, root) } by {
    closed_list_is_subtree(tree, root, nodes, node)
  }
}

// Whether a node is the root or one of its descendants. It climbs from the node and walks from the
// root in turns, so it's quick if either the node is shallow or the subtree is small.
internal fn is_within(tree: Tree, node: NodeId, root: NodeId) -> Bool {
  proved require tree.is_valid(), tree.is_live(root)

  claim result == tree.is_under(node, root)

  var ancestor = node, stack = List<NodeId>()
  var walk = Walk(tree, edit stack, root)
  while ancestor != root and ancestor != tree.parent(root) and ancestor != top {
    invariant tree.is_under(ancestor, root) == tree.is_under(node, root)
    invariant walk.is_valid(tree, stack) and walk.is_in_order(tree)
    invariant ancestor == root or not walk.has_entered(node)
    invariant every each: NodeId {
      walk.has_entered(each) == (each == root or walk.has_visited(tree, each))
    }

    invariant every each: NodeId {
      if walk.has_entered(each) { tree.is_under(each, root) }
    }

    if walk.node == top {
      proof descendant_was_entered(walk, tree, root, node)
      return false
    }

    if walk.node == node { return true }

    walk.step(tree, edit stack, enters: true)
    ancestor = tree.parent(ancestor)
  }

  ancestor == root
}

internal spec fn Walk.has_entered(self, node: NodeId) -> Bool { @entered.has(node) }

// The children of an entered node have been visited, up to the one that's waiting for its turn.
internal spec fn Walk.has_visited(self, tree: Tree, node: NodeId) -> Bool {
  depth = @entered.get(tree.parent_of(node)) else return false
  waiting = @waiting_at(depth)
  not (1 <= depth <= @depth
    and tree.parent_of(waiting) == tree.parent_of(node)
    and tree.position(waiting) <= tree.position(node))
}

// It visits only the children of nodes that it has entered, each once, and all of them by the end.
internal spec fn Walk.is_in_order(self, tree: Tree) -> Bool {
  (every node: NodeId {
    if @has_visited(tree, node) { node != @root and @has_entered(tree.parent_of(node)) }
  })
    and (every node: NodeId {
      if @has_entered(node) { tree.is_live(node) }
    })
    and if @node == top {
      every node: NodeId {
        @has_visited(tree, node) == @has_entered(tree.parent_of(node))
      }
    } else {
      tree.is_live(@node)
        and @has_entered(tree.parent_of(@node))
        and not @has_entered(@node)
        and not @has_visited(tree, @node)
    }
}

internal spec fn Walk.is_valid(self, tree: Tree, stack: [NodeId]) -> Bool {
  opaque
  @stack == stack
    and stack.first() == top
    and 0 <= @depth <= @stack.size
    and (@node == top) == (@depth == 0)
    and @has_entered(@root)
    and (every depth in 1..@depth + 1 { @entered.get(tree.parent_of(@waiting_at(depth))) == depth })
    and every node: NodeId {
      if @has_entered(node) {
        tree.is_live(node)
          and tree.rank(node) >= tree.rank(@root)
          and (node == @root or @has_visited(tree, node))
      }
    }
}

spec fn Walk.waiting_at(self, depth: Int) -> NodeId {
  if depth == @depth { @node } else { @stack.get(depth) else top }
}

proof fn closed_list_is_subtree(tree: Tree, root: NodeId, nodes: [NodeId], node: NodeId) {
  require tree.is_rooted()
  require every each: NodeId {
    nodes.has(each) == (each == root or (tree.is_live(each) and nodes.has(tree.parent_of(each))))
  }

  decreases tree.rank(node)

  claim nodes.has(node) == tree.is_under(node, root)

  if tree.is_live(node) {
    closed_list_is_subtree(tree, root, nodes, tree.parent_of(node))
  }
}

proof fn descendant_was_entered(walk: Walk, tree: Tree, root: NodeId, node: NodeId) {
  require tree.is_rooted(), walk.has_entered(root)
  require every each: NodeId {
    if walk.has_entered(tree.parent_of(each)) { walk.has_entered(each) }
  }

  decreases tree.rank(node)

  claim if tree.is_under(node, root) { walk.has_entered(node) }

  if tree.is_live(node) {
    descendant_was_entered(walk, tree, root, tree.parent_of(node))
  }
}
