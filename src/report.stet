// All the text that a user sees. Holes are numbered from 1 here, and from 0 everywhere else.
import ./notches { Hole, Holes }
import ./traits { Feature }

const label_width = 12

// Lists every trait, with the holes that it notches.
pub fn code_book() -> Text {
  var text =
    "Each trait notches {notches.notches_per_trait} of a card's {notches.hole_count} holes.\n"
  for feature in Feature.all {
    text.add("\n{feature.title}\n")
    for trait in feature.traits() {
      text.add("  {trait.name.pad_end(label_width)}{hole_numbers(notches.of_trait(trait))}\n")
    }
  }

  text
}

fn hole_number(hole: Hole) -> Text { "{hole + 1}" }

fn hole_numbers(holes: Holes) -> Text {
  notches.list(holes).map(hole => hole_number(hole)).join(" ")
}
