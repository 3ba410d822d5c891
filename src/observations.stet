// What a visitor saw. Each observation offers a choice of traits, such as gray or brown.
import ./species { Moth }
import ./traits { Feature, Trait }

// One trait, or several of one feature.
pub type Observation = List<Trait>

pub const max_count = 100

pub type Mistake =
  | unknown_trait(name: Text)
  | empty_part(word: Text)
  | mixed_features(word: Text)
  | too_many

// Reads an observation from each word. Words that have the same set of traits count once.
pub fn parse(words: [Text]) -> List<Observation> {
  var observed = List<Observation>()
  for word in words {
    observation = parse_word(word)
    if observed.any(earlier => has_same_traits(earlier, observation)) { continue }
    if observed.size == max_count { fail Mistake.too_many }
    observed.push(observation)
  }

  observed
}

// Reads a word such as gray/brown. A trait that's named twice counts once.
fn parse_word(word: Str) -> Observation {
  var offered = List<Trait>()
  for name in word.split('/') {
    if name.is_empty() and not word.is_empty() { fail Mistake.empty_part(word) }
    trait = Trait.from_name(name.lower_ascii()) else fail Mistake.unknown_trait(name)
    offered.push_unique(trait)
  }

  if offered.any(trait => trait.feature != offered[0].feature) { fail Mistake.mixed_features(word) }
  offered
}

fn has_same_traits(a: [Trait], b: [Trait]) -> Bool {
  a.all(trait => b.has(trait)) and b.all(trait => a.has(trait))
}

// Whether the moth has a trait of every observation.
pub spec fn is_match(moth: Moth, observed: [Observation]) -> Bool {
  every observation in observed { has_any(moth, observation) }
}

pub spec fn has_any(moth: Moth, offered: [Trait]) -> Bool {
  any trait in offered { moth.traits.has(trait) }
}

// The first mention of each trait keeps its place.
spec fn without_repeats(named: [Trait]) -> [Trait] {
  claim every trait: Trait { result.has(trait) == named.has(trait) }
  claim result.all_distinct(trait => Int(trait))

  last = named.last() else return []
  earlier = without_repeats(named[..named.size - 1])
  if earlier.has(last) { earlier } else { earlier + [last] }
}

pub spec fn plain_named_traits(observed: [Observation]) -> [Trait] {
  without_repeats(observed.flat_map(observation => observation))
}

// Returns each different trait, in the order first named.
pub fn named_traits(observed: [Observation]) -> List<Trait> {
  claim result == plain_named_traits(observed), result.size <= Trait.all.size

  var named = List<Trait>()
  for observation in observed {
    for trait in observation { named.push_unique(trait) }
  }

  named
}

// Whether the feature's observations have no trait common to them all.
pub fn clash(observed: [Observation], feature: Feature) -> Bool {
  species.choices[Int(feature)].all(trait => {
    observed.any(observation => rules_out(observation, trait))
  })
}

fn rules_out(observation: [Trait], trait: Trait) -> Bool {
  observation.all(offered => offered.feature == trait.feature and offered != trait)
}
