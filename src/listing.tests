fn plain_description(index: species.Index, moth: Moth) -> Text {
  traits = moth.traits.map(trait => trait.name).join(" ")
  "\n#{index + 1} {names.of_species(index)}\n  {traits}\n"
}

fn check_description(index: species.Index, moth: Moth) {
  var room = [u8(0); description_room]
  size = describe(edit room, index, moth)
  expect room[..size].utf8_lossy() == plain_description(index, moth)
}

test "any card is described as the plain version does" (index: species.Index, moth: Moth) {
  check_description(index, moth)
}

test "a card's number is right where it gains a digit" {
  number = each(1, 9, 10, 99, 100, 999, 1000, 1001, 9999, 10_000, 100_000, 999_999, 1_000_000)
  check_description(number - 1, species.invent(number - 1))
}
