// The piles that a search of the whole deck leaves.
part proofs/piles

import ./blocks
import ./observations { has_any, is_match }
import ./plain
import ./search { Kind, Search, block_is_found, block_is_next, blocks_cover_the_deck }

// Most of a pile is never shown, so it keeps only how many cards came from each block. Listing some
// of its cards shakes their blocks again.
type Pile { block_sizes: List<u16>, size: Size }

spec fn Pile.is_of(self, search: Search, kind: Kind) -> Bool {
  are_counts(search, kind, @block_sizes)
    and @size == search.found(kind, 0, search.collection.moths.size).size
}

spec fn are_counts(search: Search, kind: Kind, block_sizes: [u16]) -> Bool {
  block_sizes.size == blocks.block_count(search.collection.deck.size)
    and every number, size in block_sizes { size == search.found_in_block(kind, number).size }
}

fn Pile.new(search: Search, kind: Kind, take block_sizes: List<u16>) -> Pile {
  proved require are_counts(search, kind, block_sizes)
  claim result.is_of(search, kind)
  claim never panics

  proof counts_add_up(search, kind, block_sizes, block_sizes.size)
  proof blocks_cover_the_deck(search, kind)
  size = block_sizes.sum(block_size => Int(block_size))
  Pile { block_sizes, size }
}

// A search, and the three piles that it made.
pub type Piles { pub readonly search: Search, matches: Pile, false_drops: Pile, put_aside: Pile }
  claim @matches.is_of(@search, :matches)
  claim @false_drops.is_of(@search, :false_drops)
  claim @put_aside.is_of(@search, :put_aside)

fn Piles.pile(self, kind: Kind) -> read Pile {
  claim result.is_of(@search, kind)

  match kind {
    :matches => @matches
    :false_drops => @false_drops
    :put_aside => @put_aside
  }
}

pub fn Piles.size(self, kind: Kind) -> Size {
  claim result == @all(kind).size

  @pile(kind).size
}

// All of a pile's cards, in order.
pub spec fn Piles.all(self, kind: Kind) -> [Int] {
  @search.found(kind, 0, @search.collection.moths.size)
}

// Whether these are the piles that a plain check of the moths would make.
pub spec fn Piles.are_right(self) -> Bool {
  moths = @search.collection.moths
  observed = @search.observed
  ruled_out = @search.ruled_out
  @all(:matches) == plain.left(moths, plain.matches(moths, observed), ruled_out)
    and @all(:false_drops) == plain.left(moths, plain.false_drops(moths, observed), ruled_out)
    and @all(:put_aside) == plain.put_aside(moths, observed, ruled_out)
    // The cards put aside and the cards left add up to those that fell out.
    and @all(:put_aside).size + @all(:matches).size + @all(:false_drops).size
      == plain.fallen_count(moths, observed)
}

// Shakes the whole deck, and counts what falls.
pub simd fn identify(search: Search) -> Piles {
  claim never panics
  claim terminates
  claim identical(result.search, search), result.are_right()

  // No true match is missed, unless it was ruled out.
  claim every index, moth in search.collection.moths {
    if is_match(moth, search.observed) {
      result.all(:matches).has(index) or has_any(moth, search.ruled_out)
    }
  }

  // No moth that has a ruled-out trait is left, and no other moth is put aside.
  claim every index, moth in search.collection.moths {
    if any trait in search.ruled_out { moth.traits.has(trait) } {
      not result.all(:matches).has(index) and not result.all(:false_drops).has(index)
    } else {
      not result.all(:put_aside).has(index)
    }
  }

  block_count = blocks.block_count(search.collection.deck.size)
  var matches = List.filled(block_count, u16(0)), false_drops = List.filled(block_count, u16(0))
  var put_aside = List.filled(block_count, u16(0))
  for number in 0..block_count {
    // The earlier blocks have their counts.
    invariant every done in 0..number {
      matches[done] == search.found_in_block(:matches, done).size
        and false_drops[done] == search.found_in_block(:false_drops, done).size
        and put_aside[done] == search.found_in_block(:put_aside, done).size
    }

    fallen = search.sort_block(number)

    // Each pile has as many cards in this block as it has bits.
    proof {
      block_is_found(search, :matches, number, fallen.matches)
      block_is_found(search, :false_drops, number, fallen.false_drops)
      block_is_found(search, :put_aside, number, fallen.put_aside)
    }

    matches[number] = u16(blocks.count(fallen.matches))
    false_drops[number] = u16(blocks.count(fallen.false_drops))
    put_aside[number] = u16(blocks.count(fallen.put_aside))
  }

  proof found_is_left(search, search.collection.moths.size)
  proof piles_add_up(search, search.collection.moths.size)
  Piles {
    search,
    matches: Pile(search, :matches, matches),
    false_drops: Pile(search, :false_drops, false_drops),
    put_aside: Pile(search, :put_aside, put_aside),
  }
}

// Returns the indexes of the cards from `start` up to `end` in a pile, which is in the deck's
// order.
pub simd fn Piles.cards(self, kind: Kind, start: Size, end: Size) -> List<Size> {
  require start <= end <= @size(kind)
  claim never panics
  claim terminates
  claim result == @all(kind)[start..end]

  // Only the pile's own cards are listed, once each and in order.
  claim every card in result { @search.finds(kind, card) }
  claim blocks.is_rising(result)
  claim result.size == end - start

  pile = @pile(kind)
  var cards = List<Size>(), passed = 0, skipped = 0
  proof blocks_cover_the_deck(@search, kind)
  for number, block_size in pile.block_sizes {
    invariant passed == @search.found_before_block(kind, number).size
    invariant 0 <= skipped <= start and skipped <= passed <= pile.size
    invariant skipped == passed or passed > start
    invariant cards == @all(kind)[skipped..passed]

    if passed >= end { break }
    proof block_is_next(@search, kind, number)
    passed += block_size
    if passed <= start {
      skipped = passed
    } else if block_size > 0 {
      fallen = @search.sort_block(number)
      block = match kind {
        :matches => fallen.matches
        :false_drops => fallen.false_drops
        :put_aside => fallen.put_aside
      }

      proof block_is_found(@search, kind, number, block)
      blocks.list_cards(block, number, edit cards)
    }
  }

  proof found_is_rising(@search, kind, @search.collection.moths.size)
  cards.truncate(end - skipped)
  cards.remove_range(0, start - skipped)
  cards
}
