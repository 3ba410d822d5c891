// The species and their cards, which can be needled or read a block at a time.
import ./blocks { Block, block_cards, is_set }
import ./deck { Deck }
import ./notches
import ./observations { has_any }
import ./plain
import ./species { Moth }
import ./trait_arrays
import ./traits { Trait }

// A moth's card is at the same index in the deck. What's written on the cards is kept as a bit
// array for each trait, so that the cards that fall can be sorted a word at a time too.
pub type Collection {
  pub readonly moths: ProofOnly<List<Moth>>,
  pub readonly deck: Deck,
  by_trait: List<List<u64>>,
}
  claim @deck.size == @moths.size
  claim every index, moth in @moths {
    every hole in 0..notches.hole_count {
      @deck.is_notched(index, hole) == notches.cuts(moth.traits, hole)
    }
  }
  claim trait_arrays.records(@by_trait, @moths)
  claim every words in @by_trait {
    words.size == blocks.block_count(@deck.size) * blocks.block_words
  }

pub fn Collection.new(moths: [Moth]) -> Collection {
  claim result.moths == moths

  Collection {
    moths: proof_only(moths),
    deck: Deck.punch(moths.size, index => moths[index].notches()),
    by_trait: trait_arrays.build(moths),
  }
}

// Whether `kept` has just those of some cards of block `number` whose moths pass the test.
pub spec fn Collection.keeps(
  self,
  cards: Block,
  kept: Block,
  number: Size,
  passes: fn(Moth) -> Bool,
) -> Bool {
  every position in 0..block_cards {
    card = number * block_cards + position
    if card < @moths.size {
      is_set(kept, position) == (is_set(cards, position) and passes(@moths[card]))
    } else {
      is_set(cards, position) or not is_set(kept, position)
    }
  }
}

// Needles some cards of block `number` for one trait at a time, and gathers whatever falls.
pub inline fn Collection.falling(self, cards: Block, number: Size, offered: [Trait]) -> Block {
  proved require number < blocks.block_count(@deck.size)
  claim @keeps(cards, result, number, moth => plain.is_notched_for_any(moth, offered))

  var gathered = blocks.no_bits()
  for done, trait in offered {
    invariant @keeps(
      cards,
      gathered,
      number,
      moth => plain.is_notched_for_any(moth, offered[..done]),
    )

    blocks.gather(edit gathered, @deck.shake(cards, number, notches.of_trait(trait)))
  }

  gathered
}

// Returns those of some cards of block `number` that really have one of the traits.
pub inline fn Collection.matching(self, cards: Block, number: Size, offered: [Trait]) -> Block {
  proved require number < blocks.block_count(@deck.size)
  claim @keeps(cards, result, number, moth => has_any(moth, offered))

  var gathered = blocks.no_bits()
  for trait in offered {
    var having = cards
    blocks.keep_common(edit having, @by_trait[Int(trait)], number)
    blocks.gather(edit gathered, having)
  }

  gathered
}
