fn tops(transmissions: [F64]) -> List<Int> {
  find(transmissions.map(it => it.ln())).map(hill => Int(hill.top))
}

expect least_fall.is_near((1.0 / 0.99).ln(), 1e-15)
expect tops([]).is_empty()
expect tops([0.1, 0.5, 0.2, 0.9, 0.3]) == [1, 3]

test "a top has to fall by a hundredth of its own height, however faint it is" {
  scale = each(1.0, 1e-300)
  expect tops([0.9899, 1.0, 0.9899].map(it => it * scale)) == [1]
  expect tops([0.9901, 1.0, 0.5].map(it => it * scale)).is_empty()
  expect tops([0.5, 1.0, 0.9901].map(it => it * scale)).is_empty()
}

test "of tops with no fall between them, the highest counts, or the first of equals" {
  expect tops([0.1, 0.5, 0.499, 0.501, 0.1]) == [3]
  expect tops([0.1, 0.5, 0.499, 0.5, 0.1]) == [1]
  expect tops([0.1, 0.5, 0.49, 0.5, 0.1]) == [1, 3]
  expect tops([0.1, 0.5, 0.499, 0.9]).is_empty()
}
