// The invented species. Each one follows from its card's index alone, so every run has the same
// ones.
import ./notches { Holes }
import ./traits { Feature, Trait }

pub const count = 1_000_000
pub const feature_count = Feature.all.size

pub type Index = Int where 0 <= it < count

pub data Moth { traits: [Trait; feature_count] }

// Whether it has one trait of each feature, in the order of the features.
pub spec fn Moth.has_one_of_each(self) -> Bool {
  every position, trait in @traits { Int(trait.feature) == position }
}

// The notches of the moth's card.
pub fn Moth.notches(self) -> Holes {
  claim every hole in 0..notches.hole_count { has_bit(result, hole) == notches.cuts(@traits, hole) }

  notches.superimpose(@traits)
}

pub const choices: List<List<Trait>> = Feature.all.map(feature => feature.traits())

// What's left of a hash when the features before this one have been picked, as a fraction of 2^64.
pub spec fn fraction_at(hash: u64, feature: Int) -> Int {
  require 0 <= feature <= feature_count
  claim 0 <= result < 1 << 64

  if feature == 0 { return Int(hash) }
  fraction_at(hash, feature - 1) * choices[feature - 1].size % (1 << 64)
}

// Which of a feature's choices a hash picks.
pub spec fn pick(hash: u64, feature: Int) -> Int {
  require 0 <= feature < feature_count
  claim 0 <= result < choices[feature].size

  fraction_at(hash, feature) * choices[feature].size / (1 << 64)
}

pub fn invent(index: Index) -> Moth {
  claim result.has_one_of_each()
  claim every feature, trait in result.traits {
    trait == choices[feature][pick(hash(u64(index)), feature)]
  }

  // The hash is a fraction of 2^64. Multiplying it by the number of choices gives a whole part,
  // which picks a trait, and leaves a fraction for the next feature. That takes no division.
  var fraction = hash(u64(index))
  var traits = [Trait.plain; feature_count]
  for feature in 0..feature_count {
    invariant fraction == fraction_at(hash(u64(index)), feature)
    invariant every done in 0..feature {
      traits[done] == choices[done][pick(hash(u64(index)), done)]
    }

    choice_count = u64(choices[feature].size)
    traits[feature] = choices[feature][Int(fraction.mul_high(choice_count))]
    fraction *%= choice_count
  }

  Moth { traits }
}

pub fn invent_first(size: Size) -> List<Moth> {
  require size <= count
  claim result.size == size
  claim every index, moth in result { moth == invent(index) }

  List.filled_by(size, index => invent(index))
}

// This is SplitMix64's output for a position in its stream.
pub fn hash(position: u64) -> u64 {
  var mixed = (position +% 1) *% 0x9e37_79b9_7f4a_7c15
  mixed = (mixed ^ (mixed >> 30)) *% 0xbf58_476d_1ce4_e5b9
  mixed = (mixed ^ (mixed >> 27)) *% 0x94d0_49bb_1331_11eb
  mixed ^ (mixed >> 31)
}
