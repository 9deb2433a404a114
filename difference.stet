// The form that a change has all the way from a frame's notes to its report.

import ./layout { Property }
import ./marks { nodes_per_tile }

// A property's values before and after. In a report, those are from the two ends of the frame.
pub data ValueChange { property: Property, before: u64, after: u64 }

// A change that these nodes of a tile have in common.
internal data Difference { nodes: u64, change: ValueChange }

// Leaves out every node but these.
internal fn narrowed(take differences: List<Difference>, nodes: u64) -> List<Difference> {
  proved require are_apart(differences)

  claim are_apart(result)
  claim every bit in 0..nodes_per_tile {
    every property: Property {
      look_up(result, bit, property)
        == if has_bit(nodes, bit) { look_up(old differences, bit, property) } else { none }
    }
  }

  for edit each in differences { each.nodes &= nodes }
  differences.retain(each => each.nodes != 0)
  differences
}

internal fn merged(take differences: List<Difference>, more: [Difference]) -> List<Difference> {
  proved require are_apart(differences), are_apart(more)
  proved require every bit in 0..nodes_per_tile {
    every property: Property {
      look_up(differences, bit, property) is none or look_up(more, bit, property) is none
    }
  }

  claim are_in_order(result)
  claim every bit in 0..nodes_per_tile {
    every property: Property {
      look_up(result, bit, property)
        == (look_up(old differences, bit, property) else look_up(more, bit, property))
    }
  }

  differences.extend(more)
  differences.sort_by(each => each.change.property.index)
  differences
}

internal spec fn Difference.concerns(self, bit: Int, property: Property) -> Bool {
  @change.property == property and has_bit(@nodes, bit)
}

// No two are about the same value.
internal spec fn are_apart(differences: [Difference]) -> Bool {
  every i, a in differences {
    every j, b in differences {
      every bit in 0..nodes_per_tile {
        i == j or not (has_bit(a.nodes, bit) and b.concerns(bit, a.change.property))
      }
    }
  }
}

internal spec fn are_in_order(differences: [Difference]) -> Bool {
  are_apart(differences) and every j, b in differences {
    every i in 0..j {
      differences[i].change.property.index <= b.change.property.index
    }
  }
}

// What a tile's differences say about one value.
internal spec fn look_up(differences: [Difference], bit: Int, property: Property) -> ValueChange? {
  opaque

  claim (result is none) == every each in differences { not each.concerns(bit, property) }
  claim every each in differences {
    if are_apart(differences) and each.concerns(bit, property) { result == each.change }
  }

  differences.first_where(each => each.concerns(bit, property))?.change
}
