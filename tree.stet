// The elements and their family links. Nothing here recurses, so a tree can be of any depth.

import hint

// Refers to an element. Nothing ties it to its tree, so use it only with the one that it came from.
pub type Element { internal readonly node: NodeId, generation: u32 } where generation % 2 == 1

Element is Equal

pub data OwnAncestor {}

OwnAncestor is Shown {
  fn text(self) -> Text {
    "an element can't be moved under itself or one of its descendants"
  }
}

internal type NodeId = u32

// The hidden parent of the elements that have none. It's nobody's child or sibling, so in those
// links it means that there isn't one.
internal const top: NodeId = 0

// A node that reaches this generation is never used again, since wrapping would revive old handles.
const last_generation: u32 = 0xffff_fffe

// A subtree's nodes tend to be in order, so a walk prefetches the one that's this far ahead.
internal const walk_lookahead = 40

// The generation is odd while the node is an element, and even while it's vacant.
type Node {
  generation: u32 = 0,
  first_child: NodeId = top,
  next: NodeId = top,

  // For a first child, this is the last one.
  previous: NodeId = top,
}

internal type Tree {
  nodes: List<Node> = [Node {}],
  parents: List<NodeId> = [top],
  vacant: List<NodeId> = [],
  internal readonly size: Size = 0,

  // The siblings that a walk has yet to come back to. The first is always the top, which ends it.
  stack: List<NodeId> = [top],
}

internal fn Tree.new() -> Tree { Tree {} }

internal fn Tree.has(self, element: Element) -> Bool {
  @nodes.get(element.node) is some(node) and node.generation == element.generation
}

internal fn Tree.element(self, node: NodeId) -> Element {
  Element { node, generation: @nodes[node].generation }
}

internal fn Tree.parent(self, node: NodeId) -> NodeId { @parents[node] }

internal fn Tree.has_children(self, node: NodeId) -> Bool { @nodes[node].first_child != top }

internal fn Tree.first_child(self, node: NodeId) -> NodeId { @nodes[node].first_child }

internal fn Tree.next_sibling(self, node: NodeId) -> NodeId { @nodes[node].next }

// The new element has a vacant node, or else the one after the highest so far.
internal fn Tree.add(edit self, parent: NodeId) -> Element {
  node = @vacant.pop() else { @add_node() }
  @nodes[node] = Node { generation: @nodes[node].generation + 1 }
  @link(node, parent)
  @size += 1
  @element(node)
}

// Removes a node and its descendants, and calls `removed` once, with all of them.
internal inline fn Tree.remove(edit self, root: NodeId, removed: fn([NodeId])) {
  @unlink(root)
  start = @vacant.size
  @vacant.push(root)
  walk_under(@nodes, edit @stack, root, node => {
    @vacant.push(node)
    true
  })

  removed(@vacant[start..])
  @size -= @vacant.size - start

  var kept = start
  for at in start..@vacant.size {
    node = @vacant[at]
    @nodes[node].generation += 1
    @parents[node] = top
    @vacant[kept] = node
    kept += Int(@nodes[node].generation < last_generation)
  }

  // They're reused from the end, so this keeps a subtree in order when it's built again.
  @vacant.truncate(kept)
  @vacant[start..].reverse()
}

internal inline fn Tree.remove_leaf(edit self, node: NodeId) {
  @unlink(node)
  @size -= 1
  @parents[node] = top
  @nodes[node].generation += 1
  if @nodes[node].generation < last_generation { @vacant.push(node) }
}

internal inline fn Tree.prefetch(self, node: NodeId) {
  @nodes.prefetch(Int(node) + 4)
  @parents.prefetch(node)
}

// Gives a node a new parent. A move that's refused changes nothing.
internal fn Tree.move(edit self, node: NodeId, parent: NodeId) fails OwnAncestor {
  if @is_within(parent, node) { fail OwnAncestor {} }
  @unlink(node)
  @link(node, parent)
}

// Visits root's descendants in document order, but leaves out those of a node if `enter` returns
// false for it.
internal inline fn Tree.walk(edit self, root: NodeId, enter: fn(NodeId) -> Bool) {
  walk_under(@nodes, edit @stack, root, enter)
}

// Fills an empty list with root, and the wanted nodes among those that a walk from it would visit.
// A sweep of the whole tree is several times faster for each node, so a walk that gets long gives
// way to one. It does so sooner if root has no parent, as that's likely to be the page's root.
internal inline fn Tree.select(
  edit self,
  root: NodeId,
  edit found: List<NodeId>,
  enters: fn(NodeId) -> Bool,
  is_wanted: fn(NodeId) -> Bool,
  prefetch: fn(NodeId),
) {
  found.grow_to(16, root)
  var count = 1, steps_left = 8 + @nodes.size / if @parents[root] == top { 128 } else { 8 }
  walk_under(@nodes, edit @stack, root, node => {
    if steps_left == 0 { return false }

    steps_left -= 1
    prefetch(node +% walk_lookahead)
    count = put_if(edit found, count, node, is_wanted(node))
    enters(node)
  })

  if steps_left == 0 {
    count = sweep(@parents, root, edit found, enters, is_wanted, prefetch)
  }

  found.truncate(count)
}

// What a sweep knows about a node.
const outside: u8 = 0
const entered: u8 = 1
const unknown: u8 = 2

// Visits every node in the order of their ids, which mostly puts a parent before its children.
inline fn sweep(
  parents: [NodeId],
  root: NodeId,
  edit found: List<NodeId>,
  enters: fn(NodeId) -> Bool,
  is_wanted: fn(NodeId) -> Bool,
  prefetch: fn(NodeId),
) -> Int {
  var states = List.filled(parents.size, unknown), path = List<NodeId>(), count = 1
  states[top] = outside
  states[root] = entered
  for (first, end) in [(1, Int(root)), (Int(root) + 1, parents.size)] {
    for index in first..end {
      (node, parent) = (u32(index), parents[index])
      if states[parent] == unknown {
        hint.cold_path()
        var ancestor = parent
        while states[ancestor] == unknown {
          path.push(ancestor)
          ancestor = parents[ancestor]
        }

        while path.pop() is some(at) { states[at] = states[parents[at]] & u8(enters(at)) }
      }

      prefetch(node +% 512)
      above = states[parent]
      states[node] = above & u8(enters(node))
      count = put_if(edit found, count, node, (above == entered) & is_wanted(node))
    }
  }

  count
}

// Adds a node after the first `count` without a branch on the condition, and returns the new count.
inline fn put_if(edit list: List<NodeId>, count: Int, node: NodeId, condition: Bool) -> Int {
  if count >= list.size { list.grow_by(list.size, top) }
  list[count] = node
  count + Int(condition)
}

// The shape of a page can't be predicted, so this chooses each step without a branch.
inline fn walk_under(
  nodes: [Node],
  edit stack: List<NodeId>,
  root: NodeId,
  enter: fn(NodeId) -> Bool,
) {
  var node = nodes[root].first_child, depth = 1
  while node != top {
    nodes.prefetch(Int(node) + walk_lookahead)
    if depth == stack.size { stack.push(top) }
    Node { first_child, next, .. } = nodes[node]
    stack[depth] = next
    depth += Int(next != top)
    after = stack[depth - 1]
    if enter(node) {
      is_leaf = u32(first_child == top)
      node = first_child | (after & (0 -% is_leaf))
      depth -= is_leaf
    } else {
      hint.cold_path()
      node = after
      depth -= 1
    }
  }
}

fn Tree.is_within(self, node: NodeId, root: NodeId) -> Bool {
  var at = node
  while at != root and at != top { at = @parents[at] }
  at == root
}

fn Tree.add_node(edit self) -> NodeId {
  node = u32.of(@nodes.size) else panic("there are too many elements for a 32-bit id")
  @nodes.push(Node {})
  @parents.push(top)
  node
}

// Nothing walks from the top, so it keeps no list of children.
inline fn Tree.link(edit self, node: NodeId, parent: NodeId) {
  @parents[node] = parent
  if parent == top { return }

  first = @nodes[parent].first_child
  @nodes[node].next = top
  if first == top {
    @nodes[parent].first_child = node
    @nodes[node].previous = node
  } else {
    last = replace(edit @nodes[first].previous, node)
    @nodes[last].next = node
    @nodes[node].previous = last
  }
}

inline fn Tree.unlink(edit self, node: NodeId) {
  parent = @parents[node]
  if parent == top { return }

  Node { next, previous, .. } = @nodes[node]
  first = @nodes[parent].first_child
  if node == first { @nodes[parent].first_child = next } else { @nodes[previous].next = next }
  @nodes[if next == top { first } else { next }].previous = previous
}
