// The terms that the tree's claims use.

part of tree

// A node's rank is above its parent's, which rules out a cycle, and is below the limit. Its
// position is above those of its earlier siblings.
spec data Order { ranks: List<Int> = [0], limit: Int = 1, positions: List<Int> = [0] }

internal spec fn Tree.rank(self, node: NodeId) -> Int { @order.ranks.get(node) else 0 }

internal spec fn Tree.position(self, node: NodeId) -> Int { @order.positions.get(node) else 0 }

internal spec fn Tree.parent_of(self, node: NodeId) -> NodeId { @parents.get(node) else top }

spec fn Tree.links(self, node: NodeId) -> Node { @nodes.get(node) else Node {} }

internal spec fn Tree.generation(self, node: NodeId) -> u32 { @links(node).generation }

internal spec fn Tree.is_live(self, node: NodeId) -> Bool { @generation(node) % 2 == 1 }

// Whether a node is the root or one of its descendants.
internal spec fn Tree.is_under(self, node: NodeId, root: NodeId) -> Bool {
  require @is_rooted()
  decreases @rank(node)

  claim if result { @rank(node) >= @rank(root) }

  node == root or (@is_live(node) and @is_under(@parent_of(node), root))
}

internal spec fn Tree.is_valid(self) -> Bool {
  @is_rooted() and @is_linked() and @knows_vacancies()
}

// The parents of every element lead to the top.
internal spec fn Tree.is_rooted(self) -> Bool {
  0 < @nodes.size <= pow2(32)
    and @nodes.size == @parents.size == @order.ranks.size == @order.positions.size
    and not @is_live(top)
    and @rank(top) == 0
    and (every node: NodeId { 0 <= @rank(node) < @order.limit })
    and every node: NodeId {
      parent = @parent_of(node)
      if @is_live(node) {
        @rank(parent) < @rank(node) and (parent == top or @is_live(parent))
      } else {
        parent == top
      }
    }
}

spec fn Tree.knows_vacancies(self) -> Bool {
  opaque
  has_no_repeats(@vacant)
    and every node in @vacant { top < node < @nodes.size and not @is_live(node) }
    and @roster.fits(@vacant)
    and @visits_every_element()
}

internal spec fn Tree.visits_every_element(self) -> Bool {
  every node: NodeId {
    if node == top or @is_live(node) { @roster.visits(node) }
  }
}

internal spec fn Tree.differs_only_in_roster(self, before: Tree) -> Bool {
  identical(self, Tree { ..before, roster: @roster })
}

// The links lead through exactly the children of each element, in the order of their positions.
spec fn Tree.is_linked(self) -> Bool {
  opaque
  (every node: NodeId {
    first = @links(node).first_child
    if @is_live(node) and first != top { @parent_of(first) == node }
  })
    and (every node: NodeId { @parent_of(node) == top or @is_linked_child(node) })
    and every a: NodeId {
      every b: NodeId {
        if @parent_of(a) == @parent_of(b) and @parent_of(a) != top and a != b {
          @skips_no_sibling(a, b)
        }
      }
    }
}

spec fn Tree.is_linked_child(self, node: NodeId) -> Bool {
  Node { next, previous, .. } = @links(node)
  parent = @parent_of(node)
  first = @links(parent).first_child
  first != top
    and @position(first) <= @position(node)
    and @parent_of(previous) == parent
    and @links(previous).next == (if node == first { top } else { node })
    and (next == top or (@parent_of(next) == parent and @position(next) > @position(node)))
}

spec fn Tree.skips_no_sibling(self, node: NodeId, sibling: NodeId) -> Bool {
  next = @links(node).next
  @position(sibling) < @position(node) or (next != top and @position(next) <= @position(sibling))
}

internal spec fn Tree.is_subtree(self, root: NodeId, nodes: [NodeId]) -> Bool {
  require @is_rooted()

  has_no_repeats(nodes) and every node: NodeId { nodes.has(node) == @is_under(node, root) }
}

// This node has that parent, and every other has the one that it had.
internal spec fn Tree.has_changed_parent(self, before: Tree, node: NodeId, parent: NodeId) -> Bool {
  every each: NodeId {
    @parent_of(each) == if each == node { parent } else { before.parent_of(each) }
  }
}

internal spec fn Tree.has_same_elements(self, before: Tree) -> Bool {
  every node: NodeId { @generation(node) == before.generation(node) }
}

internal spec fn Tree.has_added(self, before: Tree, element: Element, parent: NodeId) -> Bool {
  @generation(element.node) == element.generation
    and not before.is_live(element.node)
    and @has_changed_parent(before, element.node, parent)
    and every node: NodeId {
      @generation(node) == before.generation(node) + Int(node == element.node)
    }
}

internal spec fn Tree.has_removed(self, before: Tree, root: NodeId) -> Bool {
  require before.is_rooted()

  every node: NodeId {
    is_gone = before.is_under(node, root)
    @generation(node) == before.generation(node) + Int(is_gone)
      and @is_live(node) == (before.is_live(node) and not is_gone)
      and @parent_of(node) == if is_gone { top } else { before.parent_of(node) }
  }
}

spec fn Tree.has_vacated(self, before: Tree, nodes: [NodeId]) -> Bool {
  every node: NodeId {
    if nodes.has(node) {
      @generation(node) == before.generation(node) + 1 and @parent_of(node) == top
    } else {
      @links(node) == before.links(node) and @parent_of(node) == before.parent_of(node)
    }
  }
}

spec fn Order.with_room(self) -> Order {
  Order { ..self, ranks: @ranks + [0], positions: @positions + [0] }
}

spec fn Order.with_highest(self, node: NodeId) -> Order {
  require node < @ranks.size

  Order { ..self, ranks: @ranks.with_item_at(node, @limit), limit: @limit + 1 }
}

spec fn Order.with_position(self, node: NodeId, position: Int) -> Order {
  require node < @positions.size

  Order { ..self, positions: @positions.with_item_at(node, position) }
}

// Ranks a subtree above every other node.
spec fn Tree.order_with_raised(self, root: NodeId) -> Order {
  opaque

  require @is_rooted()

  claim result.limit == 2 * @order.limit and result.positions == @order.positions
  claim result.ranks.size == @nodes.size
  claim every node: NodeId {
    if node < @nodes.size {
      result.ranks[node] == @rank(node) + if @is_under(node, root) { @order.limit } else { 0 }
    }
  }

  ranks = range_list(0, @nodes.size).map(node => {
    @order.ranks[node] + if @is_under(u32(node), root) { @order.limit } else { 0 }
  })

  Order { ranks, limit: 2 * @order.limit, positions: @order.positions }
}

internal proof fn leaf_is_its_subtree(tree: Tree, leaf: NodeId, node: NodeId) {
  require tree.is_rooted(), every each: NodeId { tree.parent_of(each) != leaf }
  decreases tree.rank(node)

  claim tree.is_under(node, leaf) == (node == leaf)

  if tree.is_live(node) { leaf_is_its_subtree(tree, leaf, tree.parent_of(node)) }
}
