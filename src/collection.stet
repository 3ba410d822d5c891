// The species and their cards, and the search that tells true matches from false drops.
part proofs/collection

import ./blocks { Block, block_cards, is_set }
import ./deck { Deck }
import ./notches
import ./observations { Observation, has_any, is_match }
import ./plain
import ./species { Moth }
import ./trait_arrays
import ./traits { Trait }

// A moth's card is at the same index in the deck. What's written on the cards is kept as a bit
// array for each trait, so that the cards that fall can be sorted a word at a time too.
pub type Collection {
  pub readonly moths: ProofOnly<List<Moth>>,
  pub readonly deck: Deck,
  by_trait: List<List<u64>>,
}
  claim @deck.size == @moths.size
  claim every index, moth in @moths {
    every hole in 0..notches.hole_count {
      @deck.is_notched(index, hole) == notches.cuts(moth.traits, hole)
    }
  }
  claim trait_arrays.records(@by_trait, @moths)
  claim every words in @by_trait {
    words.size == blocks.block_count(@deck.size) * blocks.block_words
  }

pub fn Collection.new(moths: [Moth]) -> Collection {
  claim result.moths == moths

  Collection {
    moths: proof_only(moths),
    deck: Deck.punch(moths.size, index => moths[index].notches()),
    by_trait: trait_arrays.build(moths),
  }
}

type Search { collection: read Collection, observed: [Observation], ruled_out: [Trait] }

type Kind = matches | false_drops | put_aside

// The true matches are what a plain check of every species finds. The false drops are the other
// species whose cards fall. A moth that has a ruled-out trait is neither, and is put aside.
spec fn Search.finds(self, kind: Kind, card: Int) -> Bool {
  if not (0 <= card < @collection.moths.size) { return false }
  moth = @collection.moths[card]
  is_ruled_out = has_any(moth, @ruled_out)
  match kind {
    :matches => is_match(moth, @observed) and not is_ruled_out
    :false_drops =>
      not is_match(moth, @observed) and plain.falls(moth, @observed) and not is_ruled_out
    :put_aside => plain.falls(moth, @observed) and is_ruled_out
  }
}

// The search for just the first `count` observations, with nothing ruled out.
spec fn Search.first(self, count: Int) -> Search {
  require 0 <= count <= @observed.size

  Search { collection: @collection, observed: @observed[..count], ruled_out: [] }
}

// The cards from `start` up to `end` in the deck that belong in a pile.
spec fn Search.found(self, kind: Kind, start: Int, end: Int) -> [Int] {
  range_list(start, end).filter(card => @finds(kind, card))
}

spec fn Search.found_in_block(self, kind: Kind, number: Int) -> [Int] {
  @found(kind, number * block_cards, (number + 1) * block_cards)
}

spec fn Search.found_before_block(self, kind: Kind, number: Int) -> [Int] {
  @found(kind, 0, number * block_cards)
}

spec fn Search.are_counts(self, kind: Kind, block_sizes: [u16]) -> Bool {
  block_sizes.size == blocks.block_count(@collection.deck.size)
    and every number, size in block_sizes { size == @found_in_block(kind, number).size }
}

// Whether the block has just the cards of block `number` that fall.
spec fn Search.are_fallen(self, block: Block, number: Size) -> Bool {
  every position in 0..block_cards {
    card = number * block_cards + position
    is_set(block, position)
      == (card < @collection.moths.size and plain.falls(@collection.moths[card], @observed))
  }
}

// Whether the block has just the cards of block `number` that belong in a pile.
spec fn Search.are_found(self, kind: Kind, block: Block, number: Size) -> Bool {
  every position in 0..block_cards {
    is_set(block, position) == @finds(kind, number * block_cards + position)
  }
}

// The cards of one block that fell out.
data Fallen { matches: Block, false_drops: Block, put_aside: Block }

// Shakes one block of the deck, and reads what's written on its cards only if some of them fell.
inline fn Search.sort_block(self, number: Size) -> Fallen {
  proved require number < blocks.block_count(@collection.deck.size)
  claim never panics
  claim terminates
  claim @are_found(:matches, result.matches, number)
    and @are_found(:false_drops, result.false_drops, number)
    and @are_found(:put_aside, result.put_aside, number)

  var fallen = blocks.first_bits(@collection.deck.size - number * block_cards)
  for done, observation in @observed {
    invariant @first(done).are_fallen(fallen, number)

    fallen = @collection.falling(fallen, number, observation)
    if blocks.is_empty(fallen) {
      proof nothing_falls_later(self, done + 1, @observed.size, number, fallen)
      return Fallen { matches: fallen, false_drops: fallen, put_aside: fallen }
    }
  }

  // This goes by what's written on the cards. Needles would also drop those that are notched for a
  // ruled-out trait by accident, and so lose true matches.
  put_aside = @collection.matching(fallen, number, @ruled_out)
  left = blocks.difference(fallen, put_aside)

  var matches = left
  for done, observation in @observed {
    invariant every position in 0..block_cards {
      is_set(matches, position)
        == (is_set(left, position)
          and @first(done).finds(:matches, number * block_cards + position))
    }

    matches = @collection.matching(matches, number, observation)
  }

  proof plain.matches_fall(@collection.moths, @observed)
  Fallen { matches, false_drops: blocks.difference(left, matches), put_aside }
}

// Whether `kept` has just those of some cards of block `number` whose moths pass the test.
spec fn Collection.keeps(
  self,
  cards: Block,
  kept: Block,
  number: Size,
  passes: fn(Moth) -> Bool,
) -> Bool {
  every position in 0..block_cards {
    card = number * block_cards + position
    if card < @moths.size {
      is_set(kept, position) == (is_set(cards, position) and passes(@moths[card]))
    } else {
      is_set(cards, position) or not is_set(kept, position)
    }
  }
}

// Needles some cards of block `number` for one trait at a time, and gathers whatever falls.
inline fn Collection.falling(self, cards: Block, number: Size, offered: [Trait]) -> Block {
  proved require number < blocks.block_count(@deck.size)
  claim @keeps(cards, result, number, moth => plain.is_notched_for_any(moth, offered))

  var gathered = blocks.no_bits()
  for done, trait in offered {
    invariant @keeps(
      cards,
      gathered,
      number,
      moth => plain.is_notched_for_any(moth, offered[..done]),
    )

    blocks.gather(edit gathered, @deck.shake(cards, number, notches.of_trait(trait)))
  }

  gathered
}

// Returns those of some cards of block `number` that really have one of the traits.
inline fn Collection.matching(self, cards: Block, number: Size, offered: [Trait]) -> Block {
  proved require number < blocks.block_count(@deck.size)
  claim @keeps(cards, result, number, moth => has_any(moth, offered))

  var gathered = blocks.no_bits()
  for trait in offered {
    var having = cards
    blocks.keep_common(edit having, @by_trait[Int(trait)], number)
    blocks.gather(edit gathered, having)
  }

  gathered
}

// Most of a pile is never shown, so it keeps only how many cards came from each block. Listing some
// of its cards shakes their blocks again.
pub type Pile { search: Search, kind: Kind, block_sizes: List<u16>, pub readonly size: Size }
  claim @search.are_counts(@kind, @block_sizes)
  claim @size == @search.found(@kind, 0, @search.collection.moths.size).size

// All of the pile's cards, in order.
pub spec fn Pile.all(self) -> [Int] {
  claim result.size == @size

  @search.found(@kind, 0, @search.collection.moths.size)
}

pub data Piles { matches: Pile, false_drops: Pile, put_aside: Pile }

// Whether these are the piles that a plain check of the moths would make.
pub spec fn Piles.answer(self, moths: [Moth], observed: [Observation], ruled_out: [Trait]) -> Bool {
  @matches.all() == plain.left(moths, plain.matches(moths, observed), ruled_out)
    and @false_drops.all() == plain.left(moths, plain.false_drops(moths, observed), ruled_out)
    and @put_aside.all() == plain.put_aside(moths, observed, ruled_out)
    // The cards put aside and the cards left add up to those that fell out.
    and @put_aside.size + @matches.size + @false_drops.size == plain.fallen_count(moths, observed)
}

fn Pile.new(search: Search, kind: Kind, take block_sizes: List<u16>) -> Pile {
  proved require search.are_counts(kind, block_sizes)
  claim identical(result.search, search), result.kind == kind
  claim never panics

  proof counts_add_up(search, kind, block_sizes, block_sizes.size)
  proof blocks_cover_the_deck(search, kind)
  size = block_sizes.sum(block_size => Int(block_size))
  Pile { search, kind, block_sizes, size }
}

// Shakes the whole deck, and counts what falls.
pub simd fn Collection.identify(self, observed: [Observation], ruled_out: [Trait] = []) -> Piles {
  claim never panics
  claim terminates
  claim result.answer(@moths, observed, ruled_out)

  // No true match is missed, unless it was ruled out.
  claim every index, moth in @moths {
    if is_match(moth, observed) { result.matches.all().has(index) or has_any(moth, ruled_out) }
  }

  // No moth that has a ruled-out trait is left, and no other moth is put aside.
  claim every index, moth in @moths {
    if any trait in ruled_out { moth.traits.has(trait) } {
      not result.matches.all().has(index) and not result.false_drops.all().has(index)
    } else {
      not result.put_aside.all().has(index)
    }
  }

  search = Search { collection: self, observed, ruled_out }
  block_count = blocks.block_count(@deck.size)
  var matches = List.filled(block_count, u16(0)), false_drops = List.filled(block_count, u16(0))
  var put_aside = List.filled(block_count, u16(0))
  for number in 0..block_count {
    // The earlier blocks have their counts.
    invariant every done in 0..number {
      matches[done] == search.found_in_block(:matches, done).size
        and false_drops[done] == search.found_in_block(:false_drops, done).size
        and put_aside[done] == search.found_in_block(:put_aside, done).size
    }

    fallen = search.sort_block(number)

    // Each pile has as many cards in this block as it has bits.
    proof {
      block_is_found(search, :matches, number, fallen.matches)
      block_is_found(search, :false_drops, number, fallen.false_drops)
      block_is_found(search, :put_aside, number, fallen.put_aside)
    }

    matches[number] = u16(blocks.count(fallen.matches))
    false_drops[number] = u16(blocks.count(fallen.false_drops))
    put_aside[number] = u16(blocks.count(fallen.put_aside))
  }

  proof found_is_left(search, @moths.size)
  proof piles_add_up(search, @moths.size)
  Piles {
    matches: Pile(search, :matches, matches),
    false_drops: Pile(search, :false_drops, false_drops),
    put_aside: Pile(search, :put_aside, put_aside),
  }
}

// Returns the indexes of the cards from `start` up to `end` in the pile, which is in the deck's
// order.
pub simd fn Pile.cards(self, start: Size, end: Size) -> List<Size> {
  require start <= end <= @size
  claim never panics
  claim terminates
  claim result == @all()[start..end]

  // Only the pile's own cards are listed, once each and in order.
  claim every card in result { @search.finds(@kind, card) }
  claim blocks.is_rising(result)
  claim result.size == end - start

  var cards = List<Size>(), passed = 0, skipped = 0
  proof blocks_cover_the_deck(@search, @kind)
  for number, block_size in @block_sizes {
    invariant passed == @search.found_before_block(@kind, number).size
    invariant 0 <= skipped <= start and skipped <= passed <= @size
    invariant skipped == passed or passed > start
    invariant cards == @all()[skipped..passed]

    if passed >= end { break }
    proof block_is_next(@search, @kind, number)
    passed += block_size
    if passed <= start {
      skipped = passed
    } else if block_size > 0 {
      fallen = @search.sort_block(number)
      block = match @kind {
        :matches => fallen.matches
        :false_drops => fallen.false_drops
        :put_aside => fallen.put_aside
      }

      proof block_is_found(@search, @kind, number, block)
      blocks.list_cards(block, number, edit cards)
    }
  }

  proof found_is_rising(@search, @kind, @search.collection.moths.size)
  cards.truncate(end - skipped)
  cards.remove_range(0, start - skipped)
  cards
}

// What was left in the pile after an observation.
pub data Step { matches: Size, false_drops: Size }

// Whether each step has the counts of a plain check for just the observations so far.
pub spec fn are_steps(steps: [Step], moths: [Moth], observed: [Observation]) -> Bool {
  steps.size == observed.size and every last, step in steps {
    step.matches == plain.matches(moths, observed[..last + 1]).size
      and step.false_drops == plain.false_drops(moths, observed[..last + 1]).size
  }
}

// Counts the piles after each observation. One pass does it, where a search for each would needle
// the first observations again and again.
pub simd fn Collection.steps(self, observed: [Observation]) -> List<Step> {
  claim never panics
  claim terminates
  claim are_steps(result, @moths, observed)

  search = Search { collection: self, observed, ruled_out: [] }
  var steps = List.filled(observed.size, Step { matches: 0, false_drops: 0 })
  for number in 0..blocks.block_count(@deck.size) { search.count_block(edit steps, number) }

  prove every last, step in steps {
    step.matches == plain.matches(@moths, observed[..last + 1]).size
      and step.false_drops == plain.false_drops(@moths, observed[..last + 1]).size
  } by {
    all_are_counted(search.first(last + 1), step)
  }

  steps
}

// Whether the step has the counts of the blocks before block `number`.
spec fn Search.is_counted(self, step: Step, number: Int) -> Bool {
  opaque
  step.matches == @found_before_block(:matches, number).size
    and step.false_drops == @found_before_block(:false_drops, number).size
}

// Adds the cards of block `number` to each step.
inline fn Search.count_block(self, edit steps: [Step], number: Size) {
  proved require number < blocks.block_count(@collection.deck.size), steps.size == @observed.size
  proved require every last, step in steps { @first(last + 1).is_counted(step, number) }
  claim never panics
  claim terminates
  claim every last, step in steps { @first(last + 1).is_counted(step, number + 1) }

  var fallen = blocks.first_bits(@collection.deck.size - number * block_cards)
  var matches = fallen
  for done, observation in @observed {
    // The blocks are those of a search for the observations so far, whose steps have counted them.
    invariant @first(done).are_fallen(fallen, number)
      and @first(done).are_found(:matches, matches, number)
      and (every last in 0..done { @first(last + 1).is_counted(steps[last], number + 1) })
      and every last in done..steps.size { @first(last + 1).is_counted(steps[last], number) }

    spec went_in = fallen
    fallen = @collection.falling(fallen, number, observation)
    proof fallen_after(self, done, number, went_in, fallen)
    if blocks.is_empty(fallen) {
      prove every last in done..steps.size {
        @first(last + 1).is_counted(steps[last], number + 1)
      } by {
        nothing_falls_later(self, done + 1, last + 1, number, fallen)
        empty_block_is_counted(@first(last + 1), steps[last], number)
      }

      return
    }

    spec matched = matches
    matches = @collection.matching(matches, number, observation)
    false_drops = blocks.difference(fallen, matches)
    proof {
      matches_after(self, done, number, matched, matches)
      the_rest_are_false(@first(done + 1), number, fallen, matches, false_drops)
      block_is_counted(@first(done + 1), steps[done], number, matches, false_drops)
    }

    steps[done] = Step {
      matches: steps[done].matches + blocks.count(matches),
      false_drops: steps[done].false_drops + blocks.count(false_drops),
    }
  }
}
