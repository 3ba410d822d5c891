// Why a card fell: which of the moth's own traits cut the notch at each needle.
import ./collection { Collection }
import ./notches { Hole }
import ./species { Moth }
import ./traits { Trait }

// A needled hole, and all of the moth's traits that notch it.
pub data Cut { hole: Hole, traits: List<Trait> }

// Accounts for each needle that's pushed for the wanted trait.
pub fn explain(moth: Moth, wanted: Trait) -> List<Cut> {
  // It has each of the trait's needles, and no other hole.
  claim every hole in 0..notches.hole_count {
    (any cut in result { cut.hole == hole }) == has_bit(notches.of_trait(wanted), hole)
  }

  // It names just the traits that the moth really has, and that really notch that hole.
  claim every cut in result {
    every trait: Trait {
      cut.traits.has(trait)
        == (moth.traits.has(trait) and has_bit(notches.of_trait(trait), cut.hole))
    }
  }

  notches.list(notches.of_trait(wanted)).map(hole => Cut { hole, traits: cutters(moth, hole) })
}

fn cutters(moth: Moth, hole: Hole) -> List<Trait> {
  moth.traits.filter(trait => notches.has(notches.of_trait(trait), hole))
}

// No needle of a false drop is left with nothing to blame.
pub proof fn false_drops_are_explained(
  collection: Collection,
  wanted: [Trait],
  index: Size,
  trait: Trait,
) {
  require collection.identify(wanted).false_drops.has(index), wanted.has(trait)
  claim every cut in explain(collection.moths[index], trait) { cut.traits.size > 0 }
}
