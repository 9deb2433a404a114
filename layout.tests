fn sized(name: Str, bits: Width) -> Declaration { Declaration { name, bits, work: :repaint } }

test "a group is filled to its last bit before another is started" {
  var layout = Layout.new()
  for n in 0..512 { _ = layout.declare(sized("flag {n}", 1)) }
  expect layout.groups_per_element() == 1
  _ = layout.declare(sized("one more", 1))
  expect layout.groups_per_element() == 2
}

test "a narrow field fills the gap that a wide one left" {
  var layout = Layout.new()
  for n, bits in [40, 40, 24] { _ = layout.declare(sized("{n}", Width(bits))) }
  expect layout.places[1].field == Field { word: 1, shift: 0, width: 40 }
  expect layout.places[2].field == Field { word: 0, shift: 40, width: 24 }
}

test "a property is found by its name" {
  var layout = Layout.new()
  _ = layout.declare(sized("top", 32))
  left = layout.declare(sized("left", 32))
  expect layout.find("left") == left and layout.name(left) == "left"
  expect layout.find("Left") is none
}

test "a refused declaration changes nothing" {
  var layout = Layout.new()
  _ = layout.declare(Declaration { ..sized("display", 4), initial: 15 })
  before = layout
  expect layout.declare(sized("display", 64)) fails DuplicateName { name: "display" }
  expect layout.declare(Declaration {
    ..sized("float", 2),
    initial: 4,
    family: "box",
  }) fails TooWide { name: "float", bits: 2, value: 4 }

  expect layout == before
}

test "no fields overlap, and no group mixes families or inheritance" (
  kinds: List<(Width, Bool, Bool, u64)>,
) {
  var layout = Layout.new(), declarations = List<Declaration>()

  // Declaring the list several times over fills more than one group.
  for _ in 0..4 {
    for (bits, is_inherited, is_rare, noise) in kinds {
      declaration = Declaration {
        ..sized("{declarations.size}", bits),
        is_inherited,
        initial: noise >> (64 - bits),
        family: if is_rare { "rare" } else { "" },
      }

      _ = layout.declare(declaration)
      declarations.push(declaration)
    }
  }

  for i, place in layout.places {
    slot = layout.slots[place.slot]
    expect place.field.width == declarations[i].bits
    expect place.field.load(slot.initial) == declarations[i].initial
    expect slot.is_inherited == declarations[i].is_inherited
    for j, other in layout.places[..i] {
      if other.slot != place.slot { continue }
      expect declarations[j].family == declarations[i].family
      expect other.field.word != place.field.word or other.field.mask() & place.field.mask() == 0
    }
  }
}
