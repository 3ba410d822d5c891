// All the text that a user sees. Holes and cards are numbered from 1 here, and from 0 inside.
import ./names
import ./notches { Hole, Holes }
import ./species { Moth }
import ./traits { Feature }

const label_width = 12

// Lists every trait, with the holes that it notches.
pub fn code_book() -> Text {
  var text =
    "Each trait notches {notches.notches_per_trait} of a card's {notches.hole_count} holes.\n"
  for feature in Feature.all {
    text.add("\n{feature.title}\n")
    for trait in feature.traits() {
      text.add("  {trait.name.pad_end(label_width)}{hole_numbers(notches.of_trait(trait))}\n")
    }
  }

  text
}

// Draws each trait's notches, and below them the card's edge, which has them all.
pub fn card(index: species.Index, moth: Moth) -> Text {
  var text = "{card_title(index)}\n\n{ruler()}"
  for trait in moth.traits {
    text.add(edge(trait.name, notches.of_trait(trait), 'V', '.'))
  }

  text.add(edge("the card", moth.notches(), 'V', 'o'))
  text.add("\nV is a notch, which lets go of a needle. o is an uncut hole, which hangs on to it.\n")
  text
}

fn card_title(index: species.Index) -> Text { "#{index + 1} {names.of_species(index)}" }

// Numbers every eighth hole of the edges that are drawn below it.
fn ruler() -> Text {
  var line = "hole".pad_end(label_width)
  for hole in 0..notches.hole_count by 8 { line.add(hole_number(hole).pad_end(8)) }
  "{line.trim_end()}\n"
}

fn edge(label: Str, holes: Holes, marked: Char, unmarked: Char) -> Text {
  var line = label.pad_end(label_width)
  for hole in 0..notches.hole_count {
    line.push_char(if notches.has(holes, hole) { marked } else { unmarked })
  }

  "{line}\n"
}

fn hole_number(hole: Hole) -> Text { "{hole + 1}" }

fn hole_numbers(holes: Holes) -> Text {
  notches.list(holes).map(hole => hole_number(hole)).join(" ")
}
