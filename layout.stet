// Gives each declared property a field in one of an element's groups.

import ./group { Field, Width, Words, bits_per_word, differ_under, largest_value, zeros }

// What a browser has to do when a property changes, from the cheapest to the most expensive.
pub type Work = nothing | repaint | geometry

pub fn Work.costlier(self, other: Work) -> Work {
  if Int(self) >= Int(other) { self } else { other }
}

pub data Declaration {
  name: Text,
  bits: Width,
  work: Work,
  is_inherited: Bool = false,
  initial: u64 = 0,

  // Properties of different families never share a group. Fewer groups are copied if a family's
  // properties tend to be set together, as the four margins are.
  family: Text = "",
}

// Nothing ties a Property to its layout, so use it only with the one that it came from.
pub type Property { internal index: u32 }

Property is Equal

pub data DuplicateName { name: Text }

DuplicateName is Shown {
  fn text(self) -> Text { "the property {@name} is already declared" }
}

pub data TooWide { name: Text, bits: Width, value: u64 }

TooWide is Shown {
  fn text(self) -> Text { "{@value} doesn't fit in the {@bits} bits of {@name}" }
}

// Every element has one group for each slot, and a slot says what its groups hold.
internal data Slot {
  is_inherited: Bool,
  used_bits: [u8; group.words_per_group] = [0; group.words_per_group],
  initial: Words = zeros,

  // The bits of the fields that need each kind of work.
  geometry_mask: Words = zeros,
  repaint_mask: Words = zeros,
}

// The most expensive work that's needed by the differences between two of the slot's groups.
internal inline fn Slot.compare(self, a: Words, b: Words) -> Work {
  if differ_under(@geometry_mask, a, b) { return :geometry }
  if differ_under(@repaint_mask, a, b) { :repaint } else { :nothing }
}

// All that a read or a write needs to know about a property.
internal data Place {
  slot: u32,
  field: Field,
  work: Work,

  // The bit of a node's marks that says if the value is its own.
  own_bit: u32,
}

// The first word of marks has another use. The properties that aren't inherited share the next bit,
// which means nothing, so that `set` can mark any property without a branch.
const spare_bit = bits_per_word

internal inline fn Place.is_inherited(self) -> Bool { @own_bit != spare_bit }

pub type Layout {
  internal slots: List<Slot>,
  internal places: List<Place>,
  internal inherited: List<Place>,

  // These are in the order of the places.
  properties: Map<Text, Property>,

  // The slot that's being filled, by its family and whether it's inherited.
  open_slots: Map<(Text, Bool), u32>,
}

pub fn Layout.new() -> Layout {
  Layout { slots: [], places: [], inherited: [], properties: Map(), open_slots: Map() }
}

// Adds a property. A declaration that's refused changes nothing.
pub fn Layout.declare(edit self, declaration: Declaration) -> Property
    fails DuplicateName | TooWide {
  Declaration { name, bits, work, initial, .. } = declaration
  if @properties.has(name) { fail DuplicateName { name } }
  if initial > largest_value(bits) { fail TooWide { name, bits, value: initial } }

  slot = @slot_with_room(declaration)
  field = @slots[slot].add_field(declaration)
  property = Property { index: u32(@places.size) }
  own_bit = spare_bit + if declaration.is_inherited { 1 + @inherited.size } else { 0 }
  place = Place { slot, field, work, own_bit: u32(own_bit) }
  @places.push(place)
  if declaration.is_inherited { @inherited.push(place) }
  @properties[name] = property
  property
}

pub fn Layout.find(self, name: Str) -> Property? { try @properties.get(name) }

pub fn Layout.has(self, property: Property) -> Bool { property.index < @places.size }

pub fn Layout.name(self, property: Property) -> Str {
  require @has(property)

  @properties.key_at(property.index)
}

pub fn Layout.groups_per_element(self) -> Size { @slots.size }

internal fn Layout.marks_per_node(self) -> Int { spare_bit + 1 + @inherited.size }

// Only a family's latest slot is tried, so properties that are declared together stay together.
fn Layout.slot_with_room(edit self, declaration: Declaration) -> u32 {
  kind = (declaration.family, declaration.is_inherited)
  if @open_slots.get(kind) is some(open)
      and @slots[open].word_with_room(declaration.bits) is not none {
    return open
  }

  slot = u32(@slots.size)
  @slots.push(Slot { is_inherited: declaration.is_inherited })
  @open_slots[kind] = slot
  slot
}

fn Slot.word_with_room(self, bits: Width) -> Int? {
  @used_bits.find_where(used => used + bits <= bits_per_word)
}

fn Slot.add_field(edit self, declaration: Declaration) -> Field {
  word = @word_with_room(declaration.bits) else panic("the slot was chosen for having room")
  field = Field { word: u8(word), shift: @used_bits[word], width: u8(declaration.bits) }
  @used_bits[word] += field.width
  field.store(edit @initial, declaration.initial)
  match declaration.work {
    :geometry => @geometry_mask[word] |= field.mask()
    :repaint => @repaint_mask[word] |= field.mask()
    :nothing => {}
  }

  field
}
