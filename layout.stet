// Gives each declared property a field in one of an element's groups.

import ./group {
  Field, Width, Words, bits_per_word, differ_under, is_different_under, largest_value, zeros,
}
import ./marks { first_own_bit, spare_bit }

// What a browser has to do when a property changes, from the cheapest to the most expensive.
pub type Work = nothing | repaint | geometry

pub fn Work.costlier(self, other: Work) -> Work {
  claim result
    == work_for(self == :geometry or other == :geometry, self == :repaint or other == :repaint)

  if Int(self) >= Int(other) { self } else { other }
}

pub data Declaration {
  name: Text,
  bits: Width,
  work: Work,
  is_inherited: Bool = false,
  initial: u64 = 0,

  // Properties of different families never share a group. Fewer groups are copied if a family's
  // properties tend to be set together, as the four margins are.
  family: Text = "",
}

// Nothing ties a Property to its layout, so use it only with the one that it came from.
pub type Property { internal index: u32 }

Property is Equal

pub data DuplicateName { name: Text }

DuplicateName is Shown {
  fn text(self) -> Text { "the property {@name} is already declared" }
}

pub data TooWide { name: Text, bits: Width, value: u64 }

TooWide is Shown {
  fn text(self) -> Text { "{@value} doesn't fit in the {@bits} bits of {@name}" }
}

// Every element has one group for each slot, and a slot says what its groups hold.
internal data Slot {
  is_inherited: Bool,
  used_bits: [u8; group.words_per_group] = [0; group.words_per_group],
  initial: Words = zeros,

  // The bits of the fields that need each kind of work.
  geometry_mask: Words = zeros,
  repaint_mask: Words = zeros,
}

// All that a read or a write needs to know about a property.
internal data Place {
  property: Property,
  slot: u32,
  field: Field,
  work: Work,

  // The bit of a node's marks that says if the value is its own.
  own_bit: u32,
}

internal inline fn Place.is_inherited(self) -> Bool { @own_bit != spare_bit }

pub type Layout {
  internal readonly slots: List<Slot>,
  internal readonly places: List<Place>,
  internal readonly inherited: List<Place>,

  // These are in the order of the places.
  properties: Map<Text, Property>,

  // The slot that's being filled, by its family and whether it's inherited.
  open_slots: Map<(Text, Bool), u32>,
}
  claim every place in @places {
    place.slot < @slots.size and @slots[place.slot].has_allotted(place.field)
  }
  claim every index, place in @places { place.property.index == index }
  // No group holds both an inherited property and one that isn't.
  claim every place in @places { place.is_inherited() == @slots[place.slot].is_inherited }
  claim every kind, slot in @open_slots {
    slot < @slots.size and @slots[slot].is_inherited == kind.1
  }
  // No two properties overlap.
  claim every i, a in @places {
    every j, b in @places { i == j or a.is_apart_from(b) }
  }
  claim every place in @places { spare_bit <= place.own_bit < first_own_bit + @inherited.size }
  claim @inherited == @places.filter(place => place.is_inherited())
  claim every index, slot in @slots { slot.has_masks_for(@places, index) }

pub fn Layout.new() -> Layout {
  claim every name: Text { result.find(name) is none }
  claim every property: Property { not result.has(property) }

  Layout { slots: [], places: [], inherited: [], properties: Map(), open_slots: Map() }
}

// Adds a property. A declaration that's refused changes nothing.
pub fn Layout.declare(edit self, declaration: Declaration) -> Property
    fails DuplicateName | TooWide {
  claim if (old self).find(declaration.name) is not none {
    fails DuplicateName
  } else if declaration.initial >= pow2(declaration.bits) {
    fails TooWide
  } else {
    succeeds
  }

  claim if fails { identical(self, old self) }
  claim if succeeds {
    result.index == old @places.size
      and @places.size == old @places.size + 1
      and @is_as_declared(@places[result.index], declaration)
  }

  claim if succeeds { @find(declaration.name) == result }
  claim if succeeds {
    every other: Property { @has(other) == ((old self).has(other) or other == result) }
  }

  // Earlier properties stay as they were declared.
  claim every name: Text {
    name == declaration.name or @find(name) == (old self).find(name)
  }

  claim (old @places).is_prefix_of(@places)
  claim every place in old @places { @initial(place) == (old self).initial(place) }

  Declaration { name, bits, work, initial, .. } = declaration
  if @properties.has(name) { fail DuplicateName { name } }
  if initial > largest_value(bits) { fail TooWide { name, bits, value: initial } }

  slot = @slot_with_room(declaration)
  spec before = self
  field = @slots[slot].add_field(declaration)
  property = Property { index: u32(@places.size) }
  own_bit = if declaration.is_inherited { first_own_bit + @inherited.size } else { spare_bit }
  place = Place { property, slot, field, work, own_bit: u32(own_bit) }
  @places.push(place)
  prove every index, each in @slots { each.has_masks_for(@places, index) } by {
    earlier = before.slots[index]
    mask_stays_exact(
      earlier.geometry_mask, each.geometry_mask, before.places, place, index, :geometry,
    )
    mask_stays_exact(earlier.repaint_mask, each.repaint_mask, before.places, place, index, :repaint)
  }

  if declaration.is_inherited { @inherited.push(place) }
  @properties[name] = property
  property
}

pub fn Layout.find(self, name: Str) -> Property? { try @properties.get(name) }

pub fn Layout.has(self, property: Property) -> Bool { property.index < @places.size }

pub fn Layout.name(self, property: Property) -> Str {
  require @has(property)

  @properties.key_at(property.index)
}

pub fn Layout.groups_per_element(self) -> Size { @slots.size }

internal fn Layout.marks_per_node(self) -> Int { first_own_bit + @inherited.size }

internal inline fn Layout.check_width(self, property: Property, value: u64) fails TooWide {
  field = @places[property.index].field
  if value > field.largest() {
    fail TooWide { name: @name(property), bits: field.width, value }
  }
}

// The most expensive work that's needed by the differences between two of a slot's groups.
internal inline fn Layout.compare(self, slot: Size, a: Words, b: Words) -> Work {
  claim result == work_for(@needs(slot, a, b, :geometry), @needs(slot, a, b, :repaint))

  Slot { geometry_mask, repaint_mask, .. } = @slots[slot]
  if differ_under(geometry_mask, a, b) { return :geometry }
  if differ_under(repaint_mask, a, b) { :repaint } else { :nothing }
}

// Only a family's latest slot is tried, so properties that are declared together stay together.
fn Layout.slot_with_room(edit self, declaration: Declaration) -> u32 {
  claim result < @slots.size and @slots[result].is_inherited == declaration.is_inherited
  claim (old @slots).is_prefix_of(@slots)

  kind = (declaration.family, declaration.is_inherited)
  if @open_slots.get(kind) is some(open)
      and @slots[open].word_with_room(declaration.bits) is not none {
    return open
  }

  slot = u32(@slots.size)
  @slots.push(Slot { is_inherited: declaration.is_inherited })
  @open_slots[kind] = slot
  slot
}

fn Slot.word_with_room(self, bits: Width) -> Int? {
  @used_bits.find_where(used => used + bits <= bits_per_word)
}

fn Slot.add_field(edit self, declaration: Declaration) -> Field {
  claim result.width == declaration.bits and result.load(@initial) == declaration.initial
  claim @has_allotted(result)
  claim every other: Field {
    if (old self).has_allotted(other) {
      @has_allotted(other)
        and result.is_apart_from(other)
        and other.load(@initial) == other.load(old @initial)
    }
  }

  claim is_widened(old @geometry_mask, @geometry_mask, result, declaration.work == :geometry)
  claim is_widened(old @repaint_mask, @repaint_mask, result, declaration.work == :repaint)

  word = @word_with_room(declaration.bits) else panic("the slot was chosen for having room")
  field = Field { word: u8(word), shift: @used_bits[word], width: u8(declaration.bits) }
  @used_bits[word] += field.width
  field.store(edit @initial, declaration.initial)
  match declaration.work {
    :geometry => field.add_to(edit @geometry_mask)
    :repaint => field.add_to(edit @repaint_mask)
    :nothing => {}
  }

  field
}

internal spec fn work_for(needs_geometry: Bool, needs_repaint: Bool) -> Work {
  if needs_geometry { :geometry } else if needs_repaint { :repaint } else { :nothing }
}

// Whether two of a slot's groups differ in a property that needs this work.
internal spec fn Layout.needs(self, slot: Int, a: Words, b: Words, work: Work) -> Bool {
  differ_in_any(@places, slot, a, b, work)
}

spec fn differ_in_any(places: [Place], slot: Int, a: Words, b: Words, work: Work) -> Bool {
  any place in places {
    place.slot == slot and place.work == work and place.field.load(a) != place.field.load(b)
  }
}

internal spec fn Layout.work_of(self, property: Property) -> Work? {
  @places.get(property.index)?.work
}

internal spec fn Layout.initial(self, place: Place) -> u64 {
  require place.slot < @slots.size

  place.field.load(@slots[place.slot].initial)
}

spec fn Layout.is_as_declared(self, place: Place, declaration: Declaration) -> Bool {
  require place.slot < @slots.size

  place.field.width == declaration.bits
    and place.work == declaration.work
    and place.is_inherited() == declaration.is_inherited
    and @initial(place) == declaration.initial
}

spec fn Slot.has_allotted(self, field: Field) -> Bool {
  field.shift + field.width <= @used_bits[field.word]
}

internal spec fn Place.is_apart_from(self, other: Place) -> Bool {
  (@slot != other.slot or @field.is_apart_from(other.field))
    and (@own_bit != other.own_bit or not @is_inherited())
}

spec fn Slot.has_masks_for(self, places: [Place], index: Int) -> Bool {
  is_mask_for(@geometry_mask, places, index, :geometry)
    and is_mask_for(@repaint_mask, places, index, :repaint)
}

// Two groups differ under the mask exactly when they differ in a property of this slot that needs
// this work.
spec fn is_mask_for(mask: Words, places: [Place], slot: Int, work: Work) -> Bool {
  opaque
  every a: Words {
    every b: Words {
      is_different_under(mask, a, b) == differ_in_any(places, slot, a, b, work)
    }
  }
}

spec fn is_widened(before: Words, after: Words, field: Field, is_added: Bool) -> Bool {
  every a: Words {
    every b: Words {
      is_different_under(after, a, b)
        == (is_different_under(before, a, b) or (is_added and field.load(a) != field.load(b)))
    }
  }
}

proof fn mask_stays_exact(
  before: Words,
  after: Words,
  places: [Place],
  added: Place,
  slot: Int,
  work: Work,
) {
  require is_mask_for(before, places, slot, work)
  require is_widened(before, after, added.field, added.slot == slot and added.work == work)

  claim is_mask_for(after, places + [added], slot, work)
}
