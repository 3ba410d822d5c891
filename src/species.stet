// The invented species. Each one follows from its card's index alone, so every run has the same
// ones.
import ./notches { Holes }
import ./traits { Feature, Trait }

pub const count = 1_000_000
pub const feature_count = Feature.all.size

pub type Index = Int where 0 <= it < count

// An invented moth has one trait of each feature, in the order of the features.
pub data Moth { traits: [Trait; feature_count] }

pub fn Moth.has(self, trait: Trait) -> Bool { @traits.has(trait) }

// The notches of the moth's card.
pub fn Moth.notches(self) -> Holes {
  claim every hole in 0..notches.hole_count { has_bit(result, hole) == notches.cuts(@traits, hole) }

  notches.superimpose(@traits)
}

const choices: List<List<Trait>> = Feature.all.map(feature => feature.traits())

pub fn invent(index: Index) -> Moth {
  // The hash is a fraction of 2^64. Multiplying it by the number of choices gives a whole part,
  // which picks a trait, and leaves a fraction for the next feature. That takes no division.
  var fraction = hash(u64(index))
  var traits = [Trait.plain; feature_count]
  for feature in 0..feature_count {
    choice_count = u64(choices[feature].size)
    traits[feature] = choices[feature][Int(fraction.mul_high(choice_count))]
    fraction *%= choice_count
  }

  Moth { traits }
}

pub fn invent_first(size: Size) -> List<Moth> {
  require size <= count

  List.filled_by(size, index => invent(index))
}

// This is SplitMix64's output for a position in its stream.
pub fn hash(position: u64) -> u64 {
  var mixed = (position +% 1) *% 0x9e37_79b9_7f4a_7c15
  mixed = (mixed ^ (mixed >> 30)) *% 0xbf58_476d_1ce4_e5b9
  mixed = (mixed ^ (mixed >> 27)) *% 0x94d0_49bb_1331_11eb
  mixed ^ (mixed >> 31)
}
