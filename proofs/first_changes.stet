// The terms that the claims about first changes use.

part of first_changes

internal spec fn FirstChanges.get(self, lane: Lane, bit: Int, property: Property) -> Noted? {
  column = try @columns.get(property)
  if not has_bit(column.nodes[lane], bit) { return none }
  values = exception_for(@exceptions.get(lane) else [], bit, property) else column.usual
  Noted { before: values.before, after: values.after, work: column.work }
}

spec fn Exception.concerns(self, bit: Int, property: Property) -> Bool {
  @property == property and has_bit(@nodes, bit)
}

spec fn exception_for(exceptions: [Exception], bit: Int, property: Property) -> Values? {
  exceptions.first_where(each => each.concerns(bit, property))?.values
}
