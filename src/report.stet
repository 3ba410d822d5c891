// All the text that a user sees. Holes and cards are numbered from 1 here, and from 0 inside.
import ./bundles { Bundles }
import ./collection { Pile, Piles }
import ./listing { hole_number, hole_numbers }
import ./names
import ./notches { Holes }
import ./paging { View }
import ./species { Moth }
import ./spool { Spool }
import ./traits { Feature, Trait }

const label_width = 12

// Linux fills a file about a third faster when each write is a large power of two.
const chunk_size = 256 << 10

// How many of a pile's cards are looked up at once.
const batch_size = 2048

// Lists every trait, with the holes that it notches.
pub fn code_book() -> Text {
  var text =
    "Each trait notches {notches.notches_per_trait} of a card's {notches.hole_count} holes.\n"
  for feature in Feature.all {
    text.add("\n{feature.title}\n")
    for trait in feature.traits() {
      text.add("  {trait.name.pad_end(label_width)}{hole_numbers(notches.of_trait(trait))}\n")
    }
  }

  text
}

// Draws each trait's notches, and below them the card's edge, which has them all.
pub fn card(index: species.Index, moth: Moth) -> Text {
  var text = blank_sheet()
  text.add("#{index + 1} {names.of_species(index)}\n\n{ruler}")
  for trait in moth.traits {
    draw_edge(edit text, trait.name, notches.of_trait(trait), 'V', '.')
  }

  draw_edge(edit text, "the card", moth.notches(), 'V', 'o')
  text.add("\nV is a notch, which lets go of a needle. o is an uncut hole, which hangs on to it.\n")
  text
}

// Passes the result of a search to `print` a chunk at a time, since a pile can be long.
pub simd fn search<E>(
  deck_size: Size,
  moth_at: fn(Size) -> Bundles,
  wanted: [Trait],
  piles: Piles,
  view: View,
  print: fn([u8]) fails E,
) {
  var output = Spool(chunk_size)
  if view is :everything { output.expect_chunks(listing.false_drop_room(wanted)) }
  output.add(summary(deck_size, wanted, piles), print)

  output.add(heading("TRUE MATCHES", piles.matches.size, view), print)
  each_shown(piles.matches, view, index => {
    output.add_with(
      listing.description_room,
      (edit room) => listing.describe(edit room, index, moth_at(index)),
      print,
    )
  })

  output.add(heading("FALSE DROPS", piles.false_drops.size, view), print)
  each_shown(piles.false_drops, view, index => {
    output.add_with(
      listing.false_drop_room(wanted),
      (edit room) => listing.describe_false_drop(edit room, index, moth_at(index), wanted),
      print,
    )
  })

  last_page = paging.page_count(max(piles.matches.size, piles.false_drops.size))
  if view is :page(number) and number < last_page {
    output.add(
      "\nPage {number} of {last_page}. For more, use --page {number + 1} or --all.\n",
      print,
    )
  }

  output.finish(print)
}

inline fn each_shown<E>(pile: Pile, view: View, show: fn(Size) fails E) {
  (start, end) = view.span(pile.size)
  for first in start..end by batch_size {
    for index in pile.cards(first, min(first + batch_size, end)) { show(index) }
  }
}

fn heading(title: Str, pile_size: Size, view: View) -> Text {
  (start, end) = view.span(pile_size)
  var text = "\n{title}: {pile_size.with_commas()}"
  if start == end and pile_size > 0 {
    text.add(" (the last is on page {paging.page_count(pile_size)})")
  } else if end - start < pile_size {
    text.add(" (showing {(start + 1).with_commas()} to {end.with_commas()})")
  }

  "{text}\n"
}

// Draws the needles, and counts what fell.
fn summary(deck_size: Size, wanted: [Trait], piles: Piles) -> Text {
  needles = notches.superimpose(wanted)
  var text = blank_sheet()
  text.add(ruler)
  for trait in wanted {
    draw_edge(edit text, trait.name, notches.of_trait(trait), '|', '.')
  }

  draw_edge(edit text, "needles", needles, '|', '.')

  fallen_count = piles.matches.size + piles.false_drops.size
  text.add("\n{needles.count_ones()} needles went through {deck_size.with_commas()} cards, ")
  text.add("and {fallen_count.with_commas()} fell out.\n")
  for feature in Feature.all {
    if wanted.count(trait => trait.feature == feature) > 1 {
      text.add("No moth has more than one {feature.title}, so none can be a true match.\n")
    }
  }

  text
}

// Numbers every eighth hole of the edges that are drawn below it.
const ruler = draw_ruler()

fn draw_ruler() -> Text {
  var line = "hole".pad_end(label_width)
  for hole in 0..notches.hole_count by 8 { line.add(hole_number(hole).pad_end(8)) }
  "{line.trim_end()}\n"
}

// Returns an empty text that has room for a typical drawing. One that grew bit by bit would touch a
// new page of memory at each size.
fn blank_sheet() -> Text {
  var text = ""
  text.reserve(1024)
  text
}

fn draw_edge(edit text: Text, label: Str, holes: Holes, marked: Char, unmarked: Char) {
  text.add(label)
  for _ in label.size..label_width { text.push(' ') }
  for hole in 0..notches.hole_count {
    text.push_char(if notches.has(holes, hole) { marked } else { unmarked })
  }

  text.push('\n')
}
