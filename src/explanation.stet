// Why a card fell: which of the moth's own traits cut the notch at each needle.
import ./notches { Hole }
import ./species { Moth }
import ./traits { Trait }

// A needled hole, and all of the moth's traits that notch it.
pub data Cut { hole: Hole, traits: List<Trait> }

// Accounts for each needle that's pushed for the wanted trait.
pub fn explain(moth: Moth, wanted: Trait) -> List<Cut> {
  notches.list(notches.of_trait(wanted)).map(hole => Cut { hole, traits: cutters(moth, hole) })
}

fn cutters(moth: Moth, hole: Hole) -> List<Trait> {
  moth.traits.filter(trait => notches.has(notches.of_trait(trait), hole))
}
