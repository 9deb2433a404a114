// The elements and their family links. Nothing here recurses, so a tree can be of any depth.

// Refers to an element. Nothing ties it to its tree, so use it only with the one that it came from.
pub type Element { internal readonly node: NodeId, generation: u32 } where generation % 2 == 1

Element is Equal

pub data OwnAncestor {}

OwnAncestor is Shown {
  fn text(self) -> Text {
    "an element can't be moved under itself or one of its descendants"
  }
}

internal type NodeId = u32

// The hidden parent of the elements that have none. It's nobody's child or sibling, so in those
// links it means that there isn't one.
internal const top: NodeId = 0

// A node that reaches this generation is never used again, since wrapping would revive old handles.
const last_generation: u32 = 0xffff_fffe

// The generation is odd while the node is an element, and even while it's vacant.
type Node {
  generation: u32 = 0,
  parent: NodeId = top,
  first_child: NodeId = top,
  next: NodeId = top,
  previous: NodeId = top,
}

internal type Tree { nodes: List<Node>, vacant: List<NodeId>, internal readonly size: Size }

internal fn Tree.new() -> Tree { Tree { nodes: [Node {}], vacant: [], size: 0 } }

internal fn Tree.has(self, element: Element) -> Bool {
  @nodes.get(element.node) is some(node) and node.generation == element.generation
}

internal fn Tree.element(self, node: NodeId) -> Element {
  Element { node, generation: @nodes[node].generation }
}

internal fn Tree.parent(self, node: NodeId) -> NodeId { @nodes[node].parent }

internal fn Tree.has_children(self, node: NodeId) -> Bool { @nodes[node].first_child != top }

// The new element has a vacant node, or else the one after the highest so far.
internal fn Tree.add(edit self, parent: NodeId) -> Element {
  node = @vacant.pop() else { @add_node() }
  @nodes[node] = Node { generation: @nodes[node].generation + 1 }
  @link(node, parent)
  @size += 1
  @element(node)
}

// Removes a node and its descendants, and calls `removed` with each.
internal fn Tree.remove(edit self, root: NodeId, removed: fn(NodeId)) {
  @unlink(root)

  // A vacant node keeps its links until it's reused, so the walk can still pass through it.
  var node = root
  loop {
    @nodes[node].generation += 1
    if @nodes[node].generation < last_generation { @vacant.push(node) }
    @size -= 1
    removed(node)
    node = @next_under(root, node) else return
  }
}

// Gives a node a new parent. A move that's refused changes nothing.
internal fn Tree.move(edit self, node: NodeId, parent: NodeId) fails OwnAncestor {
  if @is_within(parent, node) { fail OwnAncestor {} }
  @unlink(node)
  @link(node, parent)
}

// The step of a walk through root's descendants, which visits a parent before its children.
internal fn Tree.next_under(self, root: NodeId, node: NodeId) -> NodeId? {
  child = @nodes[node].first_child
  if child != top { child } else { @skip_under(root, node) }
}

// The same step, but it leaves out this node's descendants.
internal fn Tree.skip_under(self, root: NodeId, node: NodeId) -> NodeId? {
  var at = node
  while at != root {
    if @nodes[at].next != top { return @nodes[at].next }
    at = @nodes[at].parent
  }

  none
}

fn Tree.is_within(self, node: NodeId, root: NodeId) -> Bool {
  var at = node
  while at != root and at != top { at = @nodes[at].parent }
  at == root
}

fn Tree.add_node(edit self) -> NodeId {
  node = u32.of(@nodes.size) else panic("there are too many elements for a 32-bit id")
  @nodes.push(Node {})
  node
}

// Styles don't depend on the order of siblings, so a child goes where that's cheapest.
fn Tree.link(edit self, node: NodeId, parent: NodeId) {
  next = @nodes[parent].first_child
  @nodes[node] = Node { ..@nodes[node], parent, next, previous: top }
  if next != top { @nodes[next].previous = node }
  @nodes[parent].first_child = node
}

fn Tree.unlink(edit self, node: NodeId) {
  Node { parent, next, previous, .. } = @nodes[node]
  if previous == top { @nodes[parent].first_child = next } else { @nodes[previous].next = next }
  if next != top { @nodes[next].previous = previous }
}
