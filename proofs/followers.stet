// The terms that the claims about followers use.

part of followers

// Whether a node is the root, or has no value of its own and is the child of a follower.
internal spec fn is_follower(
  tree: Tree,
  marks: Marks,
  own_bit: u32,
  root: NodeId,
  node: NodeId,
) -> Bool {
  require tree.is_rooted()
  decreases tree.rank(node)

  claim if result and node != root { tree.is_live(node) and tree.rank(node) > tree.rank(root) }
  claim if result { tree.is_under(node, root) }

  node == root
    or (tree.is_live(node)
      and not marks.is_set(node, own_bit)
      and is_follower(tree, marks, own_bit, root, tree.parent_of(node)))
}

spec fn Change.reaches(self, tree: Tree, marks: Marks, node: NodeId) -> Bool {
  require tree.is_rooted()

  is_follower(tree, marks, @own_bit, @root, node)
}

internal spec fn Affected.is_exact(self, tree: Tree, marks: Marks, change: Change) -> Bool {
  require tree.is_rooted()

  has_no_repeats(@holders)
    and every node: NodeId { @lists_rightly(tree, marks, change, node, true) }
}

spec fn Affected.lists_rightly(
  self,
  tree: Tree,
  marks: Marks,
  change: Change,
  node: NodeId,
  is_visited: Bool,
) -> Bool {
  require tree.is_rooted()

  is_found = is_visited and change.reaches(tree, marks, tree.parent_of(node))
  (owns, holds) = (marks.is_set(node, change.own_bit), marks.is_set(node, change.held_bit))
  @holders.has(node) == (node == change.root or (is_found and holds and not owns))
    and @borrowers.has(node) == (is_found and owns and not holds)
    and if change.lists_followers {
      covers(@followers.masks, node) == (node == change.root or (is_found and not owns))
    }
}

spec fn are_right(states: [u8], tree: Tree, marks: Marks, change: Change) -> Bool {
  require tree.is_rooted()

  states.size == tree.parents.size and states.get(change.root) == follows and every node: NodeId {
    if states.get(node) is some(state) {
      state == unknown or state == u8(change.reaches(tree, marks, node))
    }
  }
}

proof fn follower_was_entered(
  cursor: Walk,
  tree: Tree,
  marks: Marks,
  change: Change,
  node: NodeId,
) {
  require tree.is_rooted(), cursor.has_entered(change.root)
  require every each: NodeId {
    if cursor.has_entered(tree.parent_of(each)) and change.reaches(tree, marks, each) {
      cursor.has_entered(each)
    }
  }

  decreases tree.rank(node)

  claim if change.reaches(tree, marks, node) { cursor.has_entered(node) }

  if tree.is_live(node) {
    follower_was_entered(cursor, tree, marks, change, tree.parent_of(node))
  }
}

internal proof fn same_followers(
  tree: Tree,
  a: Marks,
  b: Marks,
  own_bit: u32,
  root: NodeId,
  node: NodeId,
) {
  require tree.is_rooted()
  require every each: NodeId {
    if tree.is_live(each) { a.is_set(each, own_bit) == b.is_set(each, own_bit) }
  }

  decreases tree.rank(node)

  claim is_follower(tree, a, own_bit, root, node) == is_follower(tree, b, own_bit, root, node)

  if tree.is_live(node) {
    same_followers(tree, a, b, own_bit, root, tree.parent_of(node))
  }
}
