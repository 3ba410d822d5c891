import ./helpers { bundled }
import ./species { Moth }

fn plain_description(index: species.Index, moth: Moth) -> Text {
  traits = moth.traits.map(trait => trait.name).join(" ")
  "\n#{index + 1} {names.of_species(index)}\n  {traits}\n"
}

fn check_description(index: species.Index, moth: Moth) {
  var room = [u8(0); description_room]
  size = describe(edit room, index, bundled(moth))
  expect room[..size].utf8_lossy() == plain_description(index, moth)
}

test "any card is described as the plain version does" (index: species.Index, own: List<Trait>) {
  var moth = species.invent(index)
  for trait in own { moth.traits[Int(trait.feature)] = trait }
  check_description(index, moth)
}

test "a card's number is right where it gains a digit" {
  number = each(1, 9, 10, 99, 100, 999, 1000, 1001, 9999, 10_000, 100_000, 999_999, 1_000_000)
  check_description(number - 1, species.invent(number - 1))
}

fn plain_false_drop(index: species.Index, moth: Moth, explained: [Trait]) -> Text {
  var text = plain_description(index, moth)
  for trait in explained {
    if moth.traits.has(trait) {
      text.add("  {trait.name}: yes, which cut holes {hole_numbers(notches.of_trait(trait))}\n")
      continue
    }

    uncut = notches.of_trait(trait) & ~moth.notches()
    if uncut != 0 {
      noun = if uncut.count_ones() == 1 { "hole" } else { "holes" }
      text.add("  {trait.name}: NO, and the card hung on at {noun} {hole_numbers(uncut)}\n")
      continue
    }

    actual = moth.traits.filter(own => own.feature == trait.feature)
    text.add("  {trait.name}: NO, it has {joined_names(actual)} instead, but\n")
    for cut in explanation.explain(moth, trait) {
      hole = hole_number(cut.hole).pad_start(2)
      text.add("    hole {hole} was cut by {joined_names(cut.traits)}\n")
    }
  }

  text
}

fn joined_names(traits: [Trait]) -> Text { traits.map(trait => trait.name).join(" and ") }

fn check_false_drop(index: species.Index, moth: Moth, explained: [Trait]) {
  var room = List.filled(entry_room(explained), u8(0))
  size = write_entry(edit room, index, bundled(moth), explained)
  expect room[..size].utf8_lossy() == plain_false_drop(index, moth, explained)
}

test "any species is explained as the plain version does" (
  index: species.Index,
  explained: List<Trait>,
) {
  check_false_drop(index, species.invent(index), explained)
}

// These have the longest lines.
test "a moth that notches one hole with as many traits as it can has them all named" {
  suspects = explanation.suspects(each(0..notches.hole_count))
  var moth = species.invent(0)
  for trait in suspects { moth.traits[Int(trait.feature)] = trait }
  check_false_drop(0, moth, suspects)
}

fn verdict_on(number: Int, wanted: Trait) -> Text {
  var room = [u8(0); verdict_room]
  size = give_verdict(edit room, bundles.invent(number - 1), wanted)
  room[..size].utf8_lossy()
}

test "a card that hung on lists just that trait's uncut holes" {
  expect verdict_on(4910, :brown) == "  brown: NO, and the card hung on at holes 2 8 38 45\n"
  expect verdict_on(4910, :dusk) == "  dusk: NO, and the card hung on at holes 2 46\n"
  expect verdict_on(15_027, :night) == "  night: NO, and the card hung on at hole 9\n"
}

// A verdict only has these lines if the trait's other holes are cut too, which they seldom are.
test "the line that blames all of a hole's suspects names each of them" {
  hole = each(0..notches.hole_count)
  var room = [u8(0); cut_line_room], at: Size = 0
  cut_lines.phrases[line_starts[hole + 1] - 1].put(edit room, edit at)
  blamed = joined_names(explanation.suspects(hole))
  expect room[..at] == "    hole {hole_number(hole).pad_start(2)} was cut by {blamed}\n".bytes
}
