import ./walk { list_subtree }

fn Tree.subtree(self, root: NodeId) -> List<NodeId> {
  var nodes = List<NodeId>(), stack = List<NodeId>()
  list_subtree(self, edit stack, root, edit nodes)
  nodes
}

fn Tree.descendants(self, root: NodeId) -> List<NodeId> { copy @subtree(root)[1..] }

test "removing any one child takes its descendants, and leaves its siblings" {
  var tree = Tree.new(), children = List<NodeId>()
  root = tree.add(top).node
  for _ in 0..3 { children.push(tree.add(root).node) }
  doomed = children[each(0..3)]
  grandchild = tree.add(doomed)
  stranger = tree.add(top)

  removed = tree.subtree(doomed)
  tree.remove(doomed, removed)
  expect removed == [doomed, grandchild.node]
  expect tree.descendants(root) == children.filter(child => child != doomed)
  expect tree.size == 4 and tree.has(stranger) and not tree.has(grandchild)
}

test "a removed element isn't mistaken for the one that takes its node" {
  var tree = Tree.new()
  first = tree.add(top)
  _ = tree.add(first.node)
  tree.remove(first.node, tree.subtree(first.node))
  second = tree.add(top)
  expect second.node == first.node and tree.has(second) and not tree.has(first)
  expect tree.descendants(second.node).is_empty()
}

// No generated test would get this far, so it starts just short of the limit.
test "a node is retired before its generation can wrap around" {
  var tree = Tree {
    nodes: [Node {}, Node { generation: last_generation - 2 }],
    parents: [top, top],
    vacant: [1],
    size: 0,
  }

  last = tree.add(top)
  if each(true, false) { tree.remove(last.node, [last.node]) } else { tree.remove_leaf(last.node) }

  expect last.node == 1 and tree.add(top).node == 2
}
