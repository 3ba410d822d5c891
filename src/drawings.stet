// The code book, and the drawings of a card and of a search's needles. Holes and cards are numbered
// from 1 in all that's printed, and from 0 inside.
import ./listing { hole_number, hole_numbers }
import ./names
import ./notches { Holes }
import ./observations { Observation }
import ./species { Moth }
import ./traits { Feature }

const label_width = 12

// Lists every trait, with the holes that it notches.
pub fn code_book() -> Text {
  var text =
    "Each trait notches {notches.notches_per_trait} of a card's {notches.hole_count} holes.\n"
  for feature in Feature.all {
    text.add("\n{feature.title}\n")
    for trait in feature.traits() {
      text.add("  {trait.name.pad_end(label_width)}{hole_numbers(notches.of_trait(trait))}\n")
    }
  }

  text
}

// Draws each trait's notches, and below them the card's edge, which has them all.
pub fn card(index: species.Index, moth: Moth) -> Text {
  var text = blank_sheet()
  text.add("#{index + 1} {names.of_species(index)}\n\n{ruler}")
  for trait in moth.traits {
    draw_edge(edit text, trait.name, notches.of_trait(trait), 'V', '.')
  }

  draw_edge(edit text, "the card", moth.notches(), 'V', 'o')
  text.add("\nV is a notch, which lets go of a needle. o is an uncut hole, which hangs on to it.\n")
  text
}

// Draws the needles of each observed trait, and below them all the needles together.
pub fn needles(observed: [Observation], needled: Holes) -> Text {
  var text = blank_sheet()
  text.add(ruler)
  for observation in observed {
    for position, trait in observation {
      label = if position == 0 { trait.name } else { "/{trait.name}" }
      draw_edge(edit text, label, notches.of_trait(trait), '|', '.')
    }
  }

  draw_edge(edit text, "needles", needled, '|', '.')
  text
}

// Numbers every eighth hole of the edges that are drawn below it.
const ruler = draw_ruler()

fn draw_ruler() -> Text {
  var line = "hole".pad_end(label_width)
  for hole in 0..notches.hole_count by 8 { line.add(hole_number(hole).pad_end(8)) }
  "{line.trim_end()}\n"
}

// Returns an empty text that has room for a typical drawing. One that grew bit by bit would touch a
// new page of memory at each size.
fn blank_sheet() -> Text {
  var text = ""
  text.reserve(1024)
  text
}

fn draw_edge(edit text: Text, label: Str, holes: Holes, marked: Char, unmarked: Char) {
  text.add(label)
  for _ in label.size..label_width { text.push(' ') }
  for hole in 0..notches.hole_count {
    text.push_char(if notches.has(holes, hole) { marked } else { unmarked })
  }

  text.push('\n')
}
