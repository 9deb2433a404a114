// No claim says how long a call takes. These tests make a few calls for each element of a large
// page, so they'd run into a test's limit on steps if each call went through the whole page.

import stylestore { Layout, Styles }

test "a deep page can be built by making each element and then appending it" {
  var styles = Styles.new(Layout.new())
  root = styles.add()
  var deepest = root
  for _ in 0..500_000 {
    element = styles.add()
    expect styles.move(element, deepest) == :nothing
    deepest = element
  }

  styles.remove(root)
  expect styles.element_count() == 0
}
