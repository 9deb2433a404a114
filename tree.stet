// The elements and their family links. Nothing here recurses, so a tree can be of any depth.

// Refers to an element. Nothing ties it to its tree, so use it only with the one that it came from.
pub type Element { internal readonly node: NodeId, generation: u32 } where generation % 2 == 1

Element is Equal

pub data OwnAncestor {}

OwnAncestor is Shown {
  fn text(self) -> Text {
    "an element can't be moved under itself or one of its descendants"
  }
}

internal type NodeId = u32

// The hidden parent of the elements that have none. It's nobody's child or sibling, so in those
// links it means that there isn't one.
internal const top: NodeId = 0

// A node that reaches this generation is never used again, since wrapping would revive old handles.
const last_generation: u32 = 0xffff_fffe

// A subtree's nodes tend to be in order, so a walk prefetches the one that's this far ahead.
internal const walk_lookahead = 40

// The generation is odd while the node is an element, and even while it's vacant.
type Node {
  generation: u32 = 0,
  first_child: NodeId = top,
  next: NodeId = top,

  // For a first child, this is the last one.
  previous: NodeId = top,
}

internal type Tree {
  nodes: List<Node> = [Node {}],

  // A vacant node's parent is the top.
  internal readonly parents: List<NodeId> = [top],
  vacant: List<NodeId> = [],
  internal readonly size: Size = 0,

  // The siblings that a walk has yet to come back to. The first is always the top, which ends it.
  stack: List<NodeId> = [top],
}

internal fn Tree.new() -> Tree { Tree {} }

internal fn Tree.has(self, element: Element) -> Bool {
  @nodes.get(element.node) is some(node) and node.generation == element.generation
}

internal fn Tree.element(self, node: NodeId) -> Element {
  Element { node, generation: @nodes[node].generation }
}

internal fn Tree.parent(self, node: NodeId) -> NodeId { @parents[node] }

internal fn Tree.has_children(self, node: NodeId) -> Bool { @nodes[node].first_child != top }

internal fn Tree.first_child(self, node: NodeId) -> NodeId { @nodes[node].first_child }

internal fn Tree.next_sibling(self, node: NodeId) -> NodeId { @nodes[node].next }

// The new element has a vacant node, or else the one after the highest so far.
internal fn Tree.add(edit self, parent: NodeId) -> Element {
  node = @vacant.pop() else { @add_node() }
  @nodes[node] = Node { generation: @nodes[node].generation + 1 }
  @link(node, parent)
  @size += 1
  @element(node)
}

// Removes a node and its descendants, and calls `removed` once, with all of them.
internal inline fn Tree.remove(edit self, root: NodeId, removed: fn([NodeId])) {
  @unlink(root)
  start = @vacant.size
  @vacant.push(root)
  walk_under(@nodes, edit @stack, root, node => {
    @vacant.push(node)
    :enter
  })

  removed(@vacant[start..])
  @size -= @vacant.size - start

  var kept = start
  for at in start..@vacant.size {
    node = @vacant[at]
    @nodes[node].generation += 1
    @parents[node] = top
    @vacant[kept] = node
    kept += Int(@nodes[node].generation < last_generation)
  }

  // They're reused from the end, so this keeps a subtree in order when it's built again.
  @vacant.truncate(kept)
  @vacant[start..].reverse()
}

internal inline fn Tree.remove_leaf(edit self, node: NodeId) {
  @unlink(node)
  @size -= 1
  @parents[node] = top
  @nodes[node].generation += 1
  if @nodes[node].generation < last_generation { @vacant.push(node) }
}

// This takes in the next few nodes, which tend to be its descendants.
internal inline fn Tree.prefetch(self, node: NodeId) {
  @nodes.prefetch(Int(node) + 4)
  @nodes.prefetch(node)
}

// Gives a node a new parent. A move that's refused changes nothing.
internal fn Tree.move(edit self, node: NodeId, parent: NodeId) fails OwnAncestor {
  if @is_within(parent, node) { fail OwnAncestor {} }
  @unlink(node)
  @link(node, parent)
}

// Whether a walk goes into a node's descendants, passes over them or ends.
internal type Step = enter | skip | stop

// Visits root's descendants in document order.
internal inline fn Tree.walk(edit self, root: NodeId, visit: fn(NodeId) -> Step) {
  walk_under(@nodes, edit @stack, root, visit)
}

// The shape of a page can't be predicted, so this chooses each step without a branch.
inline fn walk_under(
  nodes: [Node],
  edit stack: List<NodeId>,
  root: NodeId,
  visit: fn(NodeId) -> Step,
) {
  var node = nodes[root].first_child, depth = 1
  while node != top {
    nodes.prefetch(Int(node) + walk_lookahead)
    if depth == stack.size { stack.push(top) }
    Node { first_child, next, .. } = nodes[node]
    stack[depth] = next
    depth += Int(next != top)
    after = stack[depth - 1]
    match visit(node) {
      :enter => {
        is_leaf = u32(first_child == top)
        node = first_child | (after & (0 -% is_leaf))
        depth -= is_leaf
      }
      :skip => {
        node = after
        depth -= 1
      }
      :stop => return
    }
  }
}

fn Tree.is_within(self, node: NodeId, root: NodeId) -> Bool {
  var at = node
  while at != root and at != top { at = @parents[at] }
  at == root
}

fn Tree.add_node(edit self) -> NodeId {
  node = u32.of(@nodes.size) else panic("there are too many elements for a 32-bit id")
  @nodes.push(Node {})
  @parents.push(top)
  node
}

// Nothing walks from the top, so it keeps no list of children.
inline fn Tree.link(edit self, node: NodeId, parent: NodeId) {
  @parents[node] = parent
  if parent == top { return }

  first = @nodes[parent].first_child
  @nodes[node].next = top
  if first == top {
    @nodes[parent].first_child = node
    @nodes[node].previous = node
  } else {
    last = replace(edit @nodes[first].previous, node)
    @nodes[last].next = node
    @nodes[node].previous = last
  }
}

inline fn Tree.unlink(edit self, node: NodeId) {
  parent = @parents[node]
  if parent == top { return }

  Node { next, previous, .. } = @nodes[node]
  first = @nodes[parent].first_child
  if node == first { @nodes[parent].first_child = next } else { @nodes[previous].next = next }
  @nodes[if next == top { first } else { next }].previous = previous
}
