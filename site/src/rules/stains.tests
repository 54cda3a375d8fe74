test "gravy is grease, protein and color all at once" {
  expect parts_of([:gravy]) == [:grease, :protein, :color]
}

test "mixed spills share their parts" {
  expect parts_of([:red_wine, :gravy]) == [:grease, :protein, :sugar, :tannin, :color]
  expect parts_of([:tea, :coffee, :tea]) == [:tannin]
  expect parts_of([]).is_empty()
}

test "a search goes by other names too, and never comes back empty" {
  expect search(" WINE ") == [:red_wine, :white_wine]
  expect search("butter") == [:oil]
  expect search("plutonium") == [:mystery]
}
