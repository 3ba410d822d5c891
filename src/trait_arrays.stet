// What's written on the cards, as a bit array for each trait.
import ./blocks { is_set }
import ./species { Moth }
import ./traits { Trait }

// Whether each trait's array has a bit set for just those of the moths that have it.
pub spec fn records(by_trait: [List<u64>], moths: [Moth]) -> Bool {
  by_trait.size == Trait.all.size and every index, moth in moths {
    every trait: Trait {
      is_set(by_trait[Int(trait)], index) == moth.traits.has(trait)
    }
  }
}

pub fn build(moths: [Moth]) -> List<List<u64>> {
  claim records(result, moths)
  claim every words in result {
    words.size == blocks.block_count(moths.size) * blocks.block_words
  }

  var by_trait = List.filled_by(Trait.all.size, _ => blocks.empty_array(moths.size))
  for index, moth in moths {
    invariant every trait: Trait {
      every card in 0..moths.size {
        is_set(by_trait[Int(trait)], card) == (card < index and moths[card].traits.has(trait))
      }
    }

    record(edit by_trait, index, moth.traits)
  }

  by_trait
}

fn record(edit by_trait: [List<u64>], index: Size, own: [Trait]) {
  require by_trait.size == Trait.all.size
  claim every trait: Trait {
    every card: Int {
      is_set(by_trait[Int(trait)], card)
        == (is_set((old by_trait)[Int(trait)], card) or (card == index and own.has(trait)))
    }
  }

  for trait in own { blocks.set(edit by_trait[Int(trait)], index) }
}
