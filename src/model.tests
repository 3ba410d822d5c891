// A plain search, and moths to try it on, for the tests of the piles and of the steps.
import ./blocks { block_cards }
import ./collection { Collection }
import ./notches
import ./observations { Observation }
import ./species { Moth }
import ./traits { Feature, Trait }

pub data Listed { matches: List<Size>, false_drops: List<Size>, put_aside: List<Size> = [] }

// The plain version. It checks every species, with no deck and no superimposed notches.
pub fn plain_identify(moths: [Moth], observed: [Observation]) -> Listed {
  var piles = Listed { matches: [], false_drops: [] }
  for index, moth in moths {
    if observed.all(offered => offered.any(trait => moth.traits.has(trait))) {
      piles.matches.push(index)
    } else if observed.all(offered => offered.any(trait => notch_count(moth, trait) == 4)) {
      piles.false_drops.push(index)
    }
  }

  piles
}

// How many of a trait's holes the moth's card is notched at.
pub fn notch_count(moth: Moth, trait: Trait) -> Int {
  notches.holes_of(trait).count(hole => {
    moth.traits.any(own => notches.has(notches.of_trait(own), hole))
  })
}

pub fn one_by_one(seen: [Trait]) -> List<Observation> { seen.map(trait => List.filled(1, trait)) }

// These fill three blocks, and part of a fourth.
pub const several_blocks = species.invent_first(3 * block_cards + 100)
pub const several_blocks_collection = Collection(several_blocks)

// Each observation offers one of the moth's own traits, so that something falls, and some others.
pub fn guesses(moth: Moth, doubts: [(Feature, u32)]) -> List<Observation> {
  doubts.map(((feature, others)) => {
    feature.traits()
      .filter(trait => moth.traits.has(trait) or (others >> (Int(trait) % 32)) & 1 == 1)
  })
}
