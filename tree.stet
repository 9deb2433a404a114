// The elements and their family links. Nothing here recurses, so a tree can be of any depth.

part proofs/tree

import ./repeats { has_no_repeats }
import ./roster { Pass, Roster }
import ./set_bits { SetBits, with_bit_if }

// Refers to an element. Nothing ties it to its tree, so use it only with the one that it came from.
pub type Element { internal readonly node: NodeId, internal readonly generation: u32 }
  where generation % 2 == 1

Element is Equal

pub data OwnAncestor {}

OwnAncestor is Shown {
  fn text(self) -> Text {
    "an element can't be moved under itself or one of its descendants"
  }
}

internal type NodeId = u32

// The hidden parent of the elements that have none. It's nobody's child or sibling, so in those
// links it means that there isn't one.
internal const top: NodeId = 0

// A node that reaches this generation is never used again, since wrapping would revive old handles.
const last_generation: u32 = 0xffff_fffe

// The generation is odd while the node is an element, and even while it's vacant.
type Node {
  generation: u32 = 0,
  first_child: NodeId = top,
  next: NodeId = top,

  // For a first child, this is the last one.
  previous: NodeId = top,
}

internal type Tree {
  nodes: List<Node> = [Node {}],

  // A vacant node's parent is the top.
  internal readonly parents: List<NodeId> = [top],
  vacant: List<NodeId> = [],
  roster: Roster = Roster.new(),
  internal readonly size: Size = 0,
  order: ProofOnly<Order> = proof_only(Order {}),
}

internal fn Tree.new() -> Tree {
  claim result.is_valid() and result.visits_every_element()
  claim every node: NodeId { result.generation(node) == 0 }

  Tree {}
}

internal fn Tree.has(self, element: Element) -> Bool {
  claim result == (@generation(element.node) == element.generation)

  @nodes.get(element.node) is some(node) and node.generation == element.generation
}

internal fn Tree.element(self, node: NodeId) -> Element {
  Element { node, generation: @nodes[node].generation }
}

// Which of these nodes are elements. Both masks have a bit for each of the 64 from `first` on.
internal fn Tree.live_among(self, first: Size, nodes: u64) -> u64 {
  claim every node: NodeId {
    has_bit(result, node - first) == (has_bit(nodes, node - first) and @is_live(node))
  }

  var live: u64 = 0
  for bit in SetBits(nodes) {
    invariant every k in 0..64 {
      if has_bit(_rest.mask, k) { has_bit(nodes, k) }
    }

    invariant every node: NodeId {
      is_done = has_bit(nodes, node - first) and not has_bit(_rest.mask, node - first)
      has_bit(live, node - first) == (is_done and @is_live(node))
    }

    live = with_bit_if(live, bit, @nodes[first + bit].generation % 2 == 1)
  }

  live
}

internal fn Tree.parent(self, node: NodeId) -> NodeId { @parents[node] }

internal fn Tree.has_children(self, node: NodeId) -> Bool {
  claim if @is_valid() and @is_live(node) and not result {
    every each: NodeId { @parent_of(each) != node }
  }

  @nodes[node].first_child != top
}

internal fn Tree.first_child(self, node: NodeId) -> NodeId {
  claim if @is_valid() and @is_live(node) {
    (result == top or @parent_of(result) == node) and every child: NodeId {
      if @parent_of(child) == node { result != top and @position(result) <= @position(child) }
    }
  }

  @nodes[node].first_child
}

internal fn Tree.next_sibling(self, node: NodeId) -> NodeId {
  claim if @is_valid() and @parent_of(node) != top {
    (result == top
        or (@parent_of(result) == @parent_of(node) and @position(result) > @position(node)))
      and every sibling: NodeId {
        if @parent_of(sibling) == @parent_of(node) and sibling != node {
          @position(sibling) < @position(node)
            or (result != top and @position(result) <= @position(sibling))
        }
      }
  }

  @nodes[node].next
}

// The new element has a vacant node, or else the one after the highest so far.
internal fn Tree.add(edit self, parent: NodeId) -> Element {
  proved require @is_valid(), parent == top or @is_live(parent)

  claim @is_valid() and @has_added(old self, result, parent)
  claim every node: NodeId {
    node == result.node or (old self).rank(node) == @rank(node) < @rank(result.node)
  }

  node = @roster.reuse(edit @vacant) else { @add_node() }
  @nodes[node] = Node { generation: @nodes[node].generation + 1 }
  @order = proof_only(@order.with_highest(node))
  @link(node, parent)
  @size += 1
  @element(node)
}

// Removes a node and its descendants, which the caller has listed.
internal fn Tree.remove(edit self, root: NodeId, subtree: [NodeId]) {
  proved require @is_valid(), @is_live(root), @is_subtree(root, subtree)

  claim @is_valid() and @has_removed(old self, root)

  prove every node: NodeId {
    subtree.has(node) == (node == root or (@is_live(node) and subtree.has(@parent_of(node))))
  }

  @unlink(root)
  @size -= subtree.size

  // They're reused from the end, so this keeps a subtree in order when it's built again.
  spec unlinked = self
  for at, node in reverse subtree {
    invariant @knows_vacancies() and @has_vacated(unlinked, subtree[at..])

    @vacate(node)
  }
}

inline fn Tree.vacate(edit self, node: NodeId) {
  @parents[node] = top
  @nodes[node].generation += 1
  if @nodes[node].generation < last_generation { @vacant.push(node) }
}

internal inline fn Tree.remove_leaf(edit self, node: NodeId) {
  proved require @is_valid(), @is_live(node), every each: NodeId { @parent_of(each) != node }

  claim @is_valid() and @has_removed(old self, node)
  claim every each: NodeId {
    @is_live(each) == ((old self).is_live(each) and each != node)
  }

  prove every each: NodeId { @is_under(each, node) == (each == node) } by {
    leaf_is_its_subtree(self, node, each)
  }

  @unlink(node)
  @size -= 1
  @vacate(node)
}

internal fn Tree.update_roster(edit self) {
  proved require @is_valid()

  claim @is_valid() and @visits_every_element() and @differs_only_in_roster(old self)

  @roster.update(@nodes.size, @vacant, node => node == top or @nodes[node].generation % 2 == 1)
}

// A pass over the top and every element. After `update_roster`, it has few other nodes.
internal inline fn Tree.pass(self) -> Pass {
  proved require @is_valid()

  claim has_no_repeats(result.ids()) and every node: NodeId {
    if node == top or @is_live(node) { result.ids().has(node) }
  }

  @roster.pass(@nodes.size)
}

// This takes in the next few nodes, which tend to be its descendants.
internal inline fn Tree.prefetch(self, node: NodeId) {
  @nodes.prefetch(Int(node) + 4)
  @nodes.prefetch(node)
}

// The node needn't exist.
internal inline fn Tree.prefetch_links(self, node: Int) { @nodes.prefetch(node) }

internal fn Tree.move(edit self, node: NodeId, parent: NodeId) {
  proved require @is_valid(), @is_live(node), parent == top or @is_live(parent)
  proved require not @is_under(parent, node)

  claim @is_valid() and @has_same_elements(old self) and @has_changed_parent(old self, node, parent)

  @order = proof_only(@order_with_raised(node))
  @unlink(node)
  @link(node, parent)
}

fn Tree.add_node(edit self) -> NodeId {
  proved require @is_valid()

  claim @is_valid() and result == old @nodes.size and @nodes.size == result + 1
  claim @has_same_elements(old self) and @has_changed_parent(old self, result, top)
  claim every node: NodeId { @rank(node) == (old self).rank(node) }

  node = u32.of(@nodes.size) else panic("there are too many elements for a 32-bit id")
  @nodes.push(Node {})
  @parents.push(top)
  @order = proof_only(@order.with_room())
  node
}

// Nothing walks from the top, so it keeps no list of children.
inline fn Tree.link(edit self, node: NodeId, parent: NodeId) {
  proved require @is_valid(), @is_live(node), @parent_of(node) == top
  proved require parent == top or @is_live(parent), @rank(parent) < @rank(node)

  claim @is_valid() and @has_same_elements(old self) and @has_changed_parent(old self, node, parent)
  claim @order.ranks == old @order.ranks

  @parents[node] = parent
  if parent == top { return }

  first = @nodes[parent].first_child
  @nodes[node].next = top
  if first == top {
    @nodes[parent].first_child = node
    @nodes[node].previous = node
  } else {
    last = replace(edit @nodes[first].previous, node)
    @nodes[last].next = node
    @nodes[node].previous = last
    @order = proof_only(@order.with_position(node, @position(last) + 1))
  }
}

inline fn Tree.unlink(edit self, node: NodeId) {
  proved require @is_valid(), @is_live(node)

  claim @is_valid() and @has_same_elements(old self) and @has_changed_parent(old self, node, top)

  parent = replace(edit @parents[node], top)
  if parent == top { return }

  Node { next, previous, .. } = @nodes[node]
  first = @nodes[parent].first_child
  if node == first { @nodes[parent].first_child = next } else { @nodes[previous].next = next }
  @nodes[if next == top { first } else { next }].previous = previous
}
