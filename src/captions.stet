// The text around a search's piles that's only tested. The report and its plain statement both call
// these, so the proofs show that they're given the right counts, and not what they say.
import ./drawings
import ./notches
import ./observations { Observation }
import ./paging { View }
import ./traits { Feature }

// Draws the needles, counts what fell, and warns of observations that clash.
pub fn summary(deck_size: Size, observed: [Observation], fallen_count: Size) -> Text {
  needles = notches.superimpose(observations.named_traits(observed))
  var text = drawings.needles(observed, needles)
  text.add("\n{needles.count_ones()} needles went through {deck_size.with_commas()} cards, ")
  text.add("and {fallen_count.with_commas()} fell out.\n")
  for feature in Feature.all {
    if observations.clash(observed, feature) {
      text.add("No moth has more than one {feature.title}, so none can be a true match.\n")
    }
  }

  text
}

// Says which of a pile's cards are in view, unless they all are.
pub fn part_shown(pile_size: Size, view: View) -> Text {
  (start, end) = view.span(pile_size)
  if start == end and pile_size > 0 {
    " (the last is on page {paging.page_count(pile_size)})"
  } else if end - start < pile_size {
    " (showing {(start + 1).with_commas()} to {end.with_commas()})"
  } else {
    ""
  }
}

pub fn footer(longer_pile_size: Size, view: View) -> Text {
  last_page = paging.page_count(longer_pile_size)
  if view is :page(number) and number < last_page {
    "\nPage {number} of {last_page}. For more, use --page {number + 1} or --all.\n"
  } else {
    ""
  }
}
