import random
import ./node_set { tiles_per_block }
import ./walk { is_within }

fn Affected.follower_nodes(self) -> List<NodeId> {
  var nodes = List<NodeId>()
  for mask in @followers.masks {
    for offset, word in mask.nodes {
      push_each(edit nodes, u32((mask.block * tiles_per_block + offset) * nodes_per_tile), word)
    }
  }

  nodes
}

fn climbs_to_root(tree: Tree, marks: Marks, change: Change, node: NodeId) -> Bool {
  node == change.root
    or (node != top
      and not marks.has(node, change.own_bit)
      and climbs_to_root(tree, marks, change, tree.parent(node)))
}

// Moves and removals leave the nodes in no order, and some of them vacant.
test "a sweep finds what a walk does" (seed: u64) {
  var rng = random.new(seed), tree = Tree.new(), marks = Marks.new(2), live = List<NodeId>()
  marks.fill(top, 0)
  for _ in 0..1 + rng.below(200) {
    node = tree.add(rng.choice(live) else top).node
    marks.fill(node, rng.next() & rng.next())
    live.push(node)
    (moved, parent) = (live[rng.below(live.size)], rng.choice(live) else top)
    if not is_within(tree, parent, moved) { tree.move(moved, parent) }
  }

  root = live[rng.below(live.size)]
  vacant = tree.add(root).node
  marks.fill(vacant, 1 << 5)
  tree.remove(vacant, [vacant])

  change = Change { root, own_bit: 70, held_bit: 5, lists_followers: each(true, false) }
  var walked = Affected {}, swept = Affected {}
  expect walked.walk(tree, marks, change, steps: 1000)
  swept.sweep(tree, marks, change)
  expect swept.holders.sorted() == walked.holders.sorted()
  expect swept.borrowers.sorted() == walked.borrowers.sorted()

  expected =
    live.filter(node => change.lists_followers and climbs_to_root(tree, marks, change, node))
  expect walked.follower_nodes().sorted() == expected
    and swept.follower_nodes().sorted() == expected
}
