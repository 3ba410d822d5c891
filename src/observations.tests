test "each different trait is named once, where it first came" {
  expect named_traits([[:gray, :brown], [:oak], [:black, :brown]]) == [:gray, :brown, :oak, :black]
}

test "a feature's observations clash just when no trait is common to them all" {
  expect clash([[:gray], [:oak], [:brown]], :color)
  expect clash([[:gray, :brown], [:brown, :black], [:black, :gray]], :color)
  expect not clash([[:gray, :brown]], :color)
  expect not clash([[:gray, :brown], [:brown, :black], [:brown]], :color)
  expect not clash([[:gray], [:oak], [:brown]], each(:food, :season))
}
