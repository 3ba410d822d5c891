// Why a card fell: which of the moth's own traits cut the notch at each needle.
import ./bundles { Bundles }
import ./collection { Collection }
import ./notches { Hole, notches_per_trait }
import ./species { Moth }
import ./traits { Trait }

// A needled hole, and all of the moth's traits that notch it.
pub data Cut { hole: Hole, traits: List<Trait> }

// Accounts for each needle that's pushed for the wanted trait. It's the plain version of `blame`.
pub fn explain(moth: Moth, wanted: Trait) -> List<Cut> {
  // It has each of the trait's needles, and no other hole.
  claim every hole in 0..notches.hole_count {
    (any cut in result { cut.hole == hole }) == has_bit(notches.of_trait(wanted), hole)
  }

  // It names just the traits that the moth really has, and that really notch that hole.
  claim every cut in result {
    every trait: Trait {
      cut.traits.has(trait)
        == (moth.traits.has(trait) and has_bit(notches.of_trait(trait), cut.hole))
    }
  }

  notches.list(notches.of_trait(wanted)).map(hole => Cut { hole, traits: cutters(moth, hole) })
}

fn cutters(moth: Moth, hole: Hole) -> List<Trait> {
  moth.traits.filter(trait => notches.has(notches.of_trait(trait), hole))
}

// No needle of a false drop is left with nothing to blame.
pub proof fn false_drops_are_explained(
  collection: Collection,
  wanted: [Trait],
  index: Size,
  trait: Trait,
) {
  require collection.identify(wanted).false_drops.has(index), wanted.has(trait)
  claim every cut in explain(collection.moths[index], trait) { cut.traits.size > 0 }
}

// All the traits that notch a hole.
pub fn suspects(hole: Hole) -> List<Trait> {
  Trait.all.filter(trait => notches.has(notches.of_trait(trait), hole))
}

// Some of a hole's suspects, in which suspect s is bit s.
pub type Culprits = u16

pub fn name_culprits(hole: Hole, culprits: Culprits) -> List<Trait> {
  suspects(hole).filter(trait => culprits & as_culprit(hole, trait) != 0)
}

fn as_culprit(hole: Hole, trait: Trait) -> Culprits {
  if suspects(hole).find(trait) is some(position) { u16(1) << position } else { 0 }
}

// The culprits at each of a trait's needles, from the lowest hole up.
pub type Blame = [Culprits; notches_per_trait]

// A row for each wanted trait has the part of the blame that each bundle takes.
const shares: List<Blame> = Trait.all.flat_map(wanted => {
  holes = notches.list(notches.of_trait(wanted))
  bits = holes.map(hole => Trait.all.map(trait => as_culprit(hole, trait)))
  bundles.all.map(own => {
    var share = [Culprits(0); notches_per_trait]
    for trait in own {
      for needle in 0..notches_per_trait { share[needle] |= bits[needle][Int(trait)] }
    }

    share
  })
})

const row_size = bundles.all.size

// Accounts for all of the wanted trait's needles at once.
pub inline fn blame(moth: Bundles, wanted: Trait) -> Blame {
  var total = [Culprits(0); notches_per_trait]
  for bundle in moth {
    share = shares[Int(wanted) * row_size + bundle]
    for needle in 0..notches_per_trait { total[needle] |= share[needle] }
  }

  total
}
