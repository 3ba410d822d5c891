// The counts that --steps shows.
part proofs/steps

import ./blocks { Block, block_cards }
import ./observations { Observation, has_any }
import ./plain
import ./search {
  Search, block_is_found, block_is_next, blocks_cover_the_deck, nothing_falls_later,
}
import ./species { Moth }

// What was left in the pile after an observation.
pub data Step { matches: Size, false_drops: Size }

// Whether each step has the counts of a plain check for just the observations so far.
pub spec fn are_steps(steps: [Step], moths: [Moth], observed: [Observation]) -> Bool {
  steps.size == observed.size and every last, step in steps {
    step.matches == plain.matches(moths, observed[..last + 1]).size
      and step.false_drops == plain.false_drops(moths, observed[..last + 1]).size
  }
}

// Counts the piles after each observation. One pass does it, where a search for each would needle
// the first observations again and again. Nothing is ruled out until after the last step.
pub simd fn count(search: Search) -> List<Step> {
  claim never panics
  claim terminates
  claim are_steps(result, search.collection.moths, search.observed)

  var steps = List.filled(search.observed.size, Step { matches: 0, false_drops: 0 })
  for number in 0..blocks.block_count(search.collection.deck.size) {
    count_block(search, edit steps, number)
  }

  prove every last, step in steps {
    step.matches == plain.matches(search.collection.moths, search.observed[..last + 1]).size
      and step.false_drops
        == plain.false_drops(search.collection.moths, search.observed[..last + 1]).size
  } by {
    all_are_counted(search.first(last + 1), step)
  }

  steps
}

// Whether the step has the counts of the blocks before block `number`.
spec fn is_counted(search: Search, step: Step, number: Int) -> Bool {
  opaque
  step.matches == search.found_before_block(:matches, number).size
    and step.false_drops == search.found_before_block(:false_drops, number).size
}

// Adds the cards of block `number` to each step.
inline fn count_block(search: Search, edit steps: [Step], number: Size) {
  proved require number < blocks.block_count(search.collection.deck.size),
    steps.size == search.observed.size
  proved require every last, step in steps { is_counted(search.first(last + 1), step, number) }
  claim never panics
  claim terminates
  claim every last, step in steps { is_counted(search.first(last + 1), step, number + 1) }

  var fallen = blocks.first_bits(search.collection.deck.size - number * block_cards)
  var matches = fallen
  for done, observation in search.observed {
    // The blocks are those of a search for the observations so far, whose steps have counted them.
    invariant search.first(done).are_fallen(fallen, number)
      and search.first(done).are_found(:matches, matches, number)
      and (every last in 0..done { is_counted(search.first(last + 1), steps[last], number + 1) })
      and every last in done..steps.size { is_counted(search.first(last + 1), steps[last], number) }

    spec went_in = fallen
    fallen = search.collection.falling(fallen, number, observation)
    proof fallen_after(search, done, number, went_in, fallen)
    if blocks.is_empty(fallen) {
      prove every last in done..steps.size {
        is_counted(search.first(last + 1), steps[last], number + 1)
      } by {
        nothing_falls_later(search, done + 1, last + 1, number, fallen)
        empty_block_is_counted(search.first(last + 1), steps[last], number)
      }

      return
    }

    spec matched = matches
    matches = search.collection.matching(matches, number, observation)
    false_drops = blocks.difference(fallen, matches)
    proof {
      matches_after(search, done, number, matched, matches)
      the_rest_are_false(search.first(done + 1), number, fallen, matches, false_drops)
      block_is_counted(search.first(done + 1), steps[done], number, matches, false_drops)
    }

    steps[done] = Step {
      matches: steps[done].matches + blocks.count(matches),
      false_drops: steps[done].false_drops + blocks.count(false_drops),
    }
  }
}
