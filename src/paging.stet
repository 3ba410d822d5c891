// Which part of a long pile to show.

pub const cards_per_page = 5

pub type PageNumber = Int where it >= 1
pub type View = page(PageNumber) | everything

pub fn page_count(pile_size: Size) -> Size { pile_size.ceil_div(cards_per_page) }

// Returns where the cards to show start and end in the pile. A page past the last one is empty,
// since the two piles are paged together and one usually runs out first.
pub fn View.span(self, pile_size: Size) -> (Size, Size) {
  claim result.0 <= result.1 <= pile_size

  // Each card is on exactly one page.
  claim every position in 0..pile_size {
    (result.0 <= position < result.1) == match self {
      :everything => true
      :page(number) => number == position / cards_per_page + 1
    }
  }

  match self {
    :everything => (0, pile_size)
    :page(number) if number > page_count(pile_size) => (pile_size, pile_size)
    :page(number) => ((number - 1) * cards_per_page, min(number * cards_per_page, pile_size))
  }
}
