// A search, and how it sorts one block of cards into true matches, false drops and those put aside.
part proofs/search

import ./blocks { Block, block_cards, is_set }
import ./collection { Collection }
import ./observations { Observation, has_any, is_match }
import ./plain
import ./traits { Trait }

// What a visitor asked, and of which cards.
pub data Search { collection: read Collection, observed: [Observation], ruled_out: [Trait] = [] }

pub type Kind = matches | false_drops | put_aside

// The true matches are what a plain check of every species finds. The false drops are the other
// species whose cards fall. A moth that has a ruled-out trait is neither, and is put aside.
pub spec fn Search.finds(self, kind: Kind, card: Int) -> Bool {
  if not (0 <= card < @collection.moths.size) { return false }
  moth = @collection.moths[card]
  is_ruled_out = has_any(moth, @ruled_out)
  match kind {
    :matches => is_match(moth, @observed) and not is_ruled_out
    :false_drops =>
      not is_match(moth, @observed) and plain.falls(moth, @observed) and not is_ruled_out
    :put_aside => plain.falls(moth, @observed) and is_ruled_out
  }
}

// The search for just the first `count` observations, with nothing ruled out.
pub spec fn Search.first(self, count: Int) -> Search {
  require 0 <= count <= @observed.size

  Search { collection: @collection, observed: @observed[..count], ruled_out: [] }
}

// The cards from `start` up to `end` in the deck that belong in a pile.
pub spec fn Search.found(self, kind: Kind, start: Int, end: Int) -> [Int] {
  range_list(start, end).filter(card => @finds(kind, card))
}

pub spec fn Search.found_in_block(self, kind: Kind, number: Int) -> [Int] {
  @found(kind, number * block_cards, (number + 1) * block_cards)
}

pub spec fn Search.found_before_block(self, kind: Kind, number: Int) -> [Int] {
  @found(kind, 0, number * block_cards)
}

// Whether the block has just the cards of block `number` that fall.
pub spec fn Search.are_fallen(self, block: Block, number: Size) -> Bool {
  every position in 0..block_cards {
    card = number * block_cards + position
    is_set(block, position)
      == (card < @collection.moths.size and plain.falls(@collection.moths[card], @observed))
  }
}

// Whether the block has just the cards of block `number` that belong in a pile.
pub spec fn Search.are_found(self, kind: Kind, block: Block, number: Size) -> Bool {
  every position in 0..block_cards {
    is_set(block, position) == @finds(kind, number * block_cards + position)
  }
}

// The cards of one block that fell out.
pub data Fallen { matches: Block, false_drops: Block, put_aside: Block }

// Shakes one block of the deck, and reads what's written on its cards only if some of them fell.
pub inline fn Search.sort_block(self, number: Size) -> Fallen {
  proved require number < blocks.block_count(@collection.deck.size)
  claim never panics
  claim terminates
  claim @are_found(:matches, result.matches, number)
    and @are_found(:false_drops, result.false_drops, number)
    and @are_found(:put_aside, result.put_aside, number)

  var fallen = blocks.first_bits(@collection.deck.size - number * block_cards)
  for done, observation in @observed {
    invariant @first(done).are_fallen(fallen, number)

    fallen = @collection.falling(fallen, number, observation)
    if blocks.is_empty(fallen) {
      proof nothing_falls_later(self, done + 1, @observed.size, number, fallen)
      return Fallen { matches: fallen, false_drops: fallen, put_aside: fallen }
    }
  }

  // This goes by what's written on the cards. Needles would also drop those that are notched for a
  // ruled-out trait by accident, and so lose true matches.
  put_aside = @collection.matching(fallen, number, @ruled_out)
  left = blocks.difference(fallen, put_aside)

  var matches = left
  for done, observation in @observed {
    invariant every position in 0..block_cards {
      is_set(matches, position)
        == (is_set(left, position)
          and @first(done).finds(:matches, number * block_cards + position))
    }

    matches = @collection.matching(matches, number, observation)
  }

  proof plain.matches_fall(@collection.moths, @observed)
  Fallen { matches, false_drops: blocks.difference(left, matches), put_aside }
}
