// Stores each page element's style as references to shared groups of packed fields.

pub module

import ./group
import ./layout

pub type Declaration = layout.Declaration
pub type DuplicateName = layout.DuplicateName
pub type Layout = layout.Layout
pub type Property = layout.Property
pub type TooWide = layout.TooWide
pub type Width = group.Width
pub type Work = layout.Work
