// The properties that most tests use. Three are inherited, with one for each kind of work.

import stylestore { Declaration, Layout, Property }

fn declare_all() -> Layout {
  var declared = Layout.new()
  for declaration in [
    Declaration { name: "color", bits: 24, work: :repaint, is_inherited: true },
    Declaration { name: "width", bits: 32, work: :geometry, initial: 100 },
    Declaration { name: "size", bits: 16, work: :geometry, is_inherited: true, initial: 16 },
    Declaration { name: "cursor", bits: 6, work: :nothing, is_inherited: true },
    Declaration { name: "background", bits: 32, work: :repaint },
  ] {
    _ = declared.declare(declaration) catch e { panic("{e}") }
  }

  declared
}

fn named(name: Str) -> Property { usual_layout.find(name) else panic("it isn't declared") }

pub const usual_layout = declare_all()

pub const color = named("color")
pub const width = named("width")
pub const size = named("size")
pub const cursor = named("cursor")
pub const background = named("background")
