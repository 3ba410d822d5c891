// Why a card fell: which of the moth's own traits cut the notch at each needle, and which needles
// found no notch.
part proofs/explanation

import ./bundles { Bundles, moth_of }
import ./collection { Collection }
import ./notches { Hole, notches_per_trait }
import ./observations { Observation }
import ./piles
import ./plain
import ./search { Search }
import ./species { Moth }
import ./traits { Trait }

// A needled hole, and all of the moth's traits that notch it.
pub data Cut { hole: Hole, traits: List<Trait> }

// Accounts for each needle that's pushed for the wanted trait. It's the plain version of `blame`.
pub fn explain(moth: Moth, wanted: Trait) -> List<Cut> {
  // It has each of the trait's needles, in order, and no other hole.
  claim result.size == notches_per_trait
  claim every needle, cut in result { cut.hole == notches.holes_of(wanted)[needle] }
  claim every hole in 0..notches.hole_count {
    (any cut in result { cut.hole == hole }) == has_bit(notches.of_trait(wanted), hole)
  }

  // It names just the traits that the moth really has, and that really notch that hole.
  claim every cut in result {
    every trait: Trait {
      cut.traits.has(trait)
        == (moth.traits.has(trait) and has_bit(notches.of_trait(trait), cut.hole))
    }
  }

  notches.holes_of(wanted).map(hole => Cut { hole, traits: cutters(moth, hole) })
}

fn cutters(moth: Moth, hole: Hole) -> List<Trait> {
  moth.traits.filter(trait => notches.has(notches.of_trait(trait), hole))
}

// The wanted trait's holes that the moth's card hangs on at, in rising order.
pub spec fn uncut_holes(moth: Moth, wanted: Trait) -> [Hole] {
  notches.holes_of(wanted).filter(hole => not notches.cuts(moth.traits, hole))
}

// A card hangs on at just the trait's holes that its own edge has uncut. If there are none, each
// needle has something to blame.
pub proof fn verdicts_are_true(moth: Moth, wanted: Trait) {
  claim every hole in 0..notches.hole_count {
    uncut_holes(moth, wanted).has(hole)
      == (has_bit(notches.of_trait(wanted), hole) and not has_bit(moth.notches(), hole))
  }

  claim if uncut_holes(moth, wanted).size == 0 {
    every cut in explain(moth, wanted) { cut.traits.size > 0 }
  }

  if uncut_holes(moth, wanted).size == 0 { every_needle_has_a_cutter(moth, wanted) }
}

// For each observation, a false drop has a trait that it didn't hang on, and none of that trait's
// needles is left with nothing to blame.
pub proof fn false_drops_are_explained(
  collection: Collection,
  observed: [Observation],
  index: Size,
  observation: Observation,
) {
  require piles.identify(Search { collection, observed }).all(:false_drops).has(index)
  require observed.has(observation)
  claim any trait in observation {
    uncut_holes(collection.moths[index], trait).size == 0
      and every cut in explain(collection.moths[index], trait) { cut.traits.size > 0 }
  }

  moth = collection.moths[index]
  if observation.first_where(trait => plain.is_notched_for(moth, trait)) is some(trait) {
    every_needle_has_a_cutter(moth, trait)
  }
}

const suspects_by_hole = List.filled_by(notches.hole_count, hole => {
  Trait.all.filter(trait => notches.has(notches.of_trait(trait), hole))
})

// All the traits that notch a hole.
pub fn suspects(hole: Hole) -> [Trait] { suspects_by_hole[hole] }

// Some of a hole's suspects, in which suspect s is bit s.
pub type Culprits = u16

// How many different sets of culprits a hole has.
pub fn culprit_sets(hole: Hole) -> Size {
  claim result == 1 << suspects(hole).size, result <= 1 << 16

  1 << suspects(hole).size
}

pub spec fn culprit_list(hole: Hole, culprits: Culprits) -> [Trait] {
  picked(suspects(hole), culprits)
}

// Some of a trait's needles, in which the one at its lowest hole is bit 0.
pub type NeedleSet = u8 where it < needle_sets
pub const needle_sets = 1 << notches_per_trait

pub spec fn hole_list(trait: Trait, needles: NeedleSet) -> [Hole] {
  picked(notches.holes_of(trait), needles)
}

spec fn picked<T: Exact>(items: [T], bits: u64) -> [T] {
  last = items.last() else return []
  picked(items[..items.size - 1], bits) + if has_bit(bits, items.size - 1) { [last] } else { [] }
}

// Returns the items whose bits are set, such as the culprits among a hole's suspects.
pub fn pick<T: Copy>(items: [T], bits: u64) -> List<T> {
  claim identical(result[..], picked(items, bits))

  var chosen = List<T>()
  for position, item in items {
    if (bits >> position) & 1 == 1 { chosen.push(item) }
  }

  chosen
}

// The culprits at each of a trait's needles, from the lowest hole up.
pub type Blame = [Culprits; notches_per_trait]

const row_size = bundles.all.size

// A row for each wanted trait has the part of the blame that each bundle takes.
type Shares { rows: List<Blame> }
  claim @rows.size == Trait.all.size * row_size
  claim every at, share in @rows {
    is_blame(share, bundles.all[at % row_size], Trait.all[at / row_size])
  }

fn Shares.new() -> Shares {
  Shares {
    rows: List.filled_by(Trait.all.size * row_size, at => {
      share_of(bundles.all[at % row_size], Trait.all[at / row_size])
    }),
  }
}

inline fn Shares.of(self, bundle: Size, wanted: Trait) -> Blame {
  proved require bundle < row_size
  claim is_blame(result, bundles.all[bundle], wanted)

  at = Int(wanted) * row_size + bundle
  prove at % row_size == bundle and Trait.all[at / row_size] == wanted
  @rows[at]
}

fn share_of(own: [Trait], wanted: Trait) -> Blame {
  claim is_blame(result, own, wanted)

  var share = [Culprits(0); notches_per_trait]
  for needle, hole in notches.holes_of(wanted) { share[needle] = culprits_among(own, hole) }

  share
}

fn culprits_among(own: [Trait], hole: Hole) -> Culprits {
  claim are_culprits(result, hole, own)

  var culprits: Culprits = 0
  for position, suspect in suspects(hole) {
    invariant every bit in 0..16 {
      has_bit(culprits, bit) == (bit < position and own.has(suspects(hole)[bit]))
    }

    if own.has(suspect) { culprits |= u16(1) << position }
  }

  culprits
}

const shares = Shares()

// Whether just the uncut holes have nothing to blame.
pub spec fn shows_uncut(blamed: Blame, moth: Moth, wanted: Trait) -> Bool {
  every needle, hole in notches.holes_of(wanted) {
    (blamed[needle] != 0) == notches.cuts(moth.traits, hole)
  }
}

// Accounts for all of the wanted trait's needles at once.
pub inline fn blame(moth: Bundles, wanted: Trait) -> Blame {
  claim every needle, cut in explain(moth_of(moth), wanted) {
    culprit_list(cut.hole, result[needle]) == cut.traits
  }

  claim every needle, hole in notches.holes_of(wanted) { result[needle] < culprit_sets(hole) }
  claim shows_uncut(result, moth_of(moth), wanted)

  var total = [Culprits(0); notches_per_trait]
  spec var blamed: [Trait] = []
  for group, bundle in moth {
    invariant blamed == moth[..group].flat_map(done => bundles.all[done])
    invariant is_blame(total, blamed, wanted)

    share = shares.of(bundle, wanted)
    for needle in 0..notches_per_trait { total[needle] |= share[needle] }
    spec blamed = blamed + bundles.all[bundle]
  }

  prove blamed == moth_of(moth).traits
  proof blame_shows_uncut(total, moth_of(moth), wanted)
  prove every needle, hole in notches.holes_of(wanted) {
    total[needle] < 1 << suspects(hole).size
      and culprit_list(hole, total[needle]) == cutters(moth_of(moth), hole)
  } by {
    culprits_are_the_cutters(total[needle], hole, moth_of(moth))
  }

  total
}

// A hole that has nothing to blame is uncut.
pub inline fn uncut_needles(blamed: Blame) -> NeedleSet {
  claim every needle in 0..notches_per_trait { has_bit(result, needle) == (blamed[needle] == 0) }

  var needles: u8 = 0
  for needle in 0..notches_per_trait {
    if blamed[needle] == 0 { needles |= u8(1) << needle }
  }

  needles
}

pub proof fn uncut_needles_are_right(blamed: Blame, moth: Moth, wanted: Trait) {
  require shows_uncut(blamed, moth, wanted)
  claim hole_list(wanted, uncut_needles(blamed)) == uncut_holes(moth, wanted)

  picked_is_a_filter(
    notches.holes_of(wanted),
    uncut_needles(blamed),
    hole => not notches.cuts(moth.traits, hole),
  )
}
