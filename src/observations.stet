// What a visitor saw. Each observation offers a choice of traits, such as gray or brown.
import ./species { Moth }
import ./traits { Feature, Trait }

// One trait, or several of one feature.
pub type Observation = List<Trait>

pub const max_count = 100

pub type Mistake =
  | unknown_trait(name: Text)
  | empty_part(word: Text)
  | mixed_features(word: Text)
  | too_many

spec fn trait_called(name: [u8]) -> Trait? {
  claim if name.size == 0 { result is none }

  prove every trait in Trait.all { trait.name.size > 0 }

  Trait.all.filter(trait => trait.name.bytes == name.map(byte => byte.lower_ascii())).first()
}

// The traits that a word names, in order.
pub spec fn traits_in(word: [u8]) -> [Trait] {
  without_repeats(word.parts('/').filter_map(name => trait_called(name)))
}

pub spec fn is_observation(word: [u8]) -> Bool {
  (every name in word.parts('/') { trait_called(name) is not none })
    and is_of_one_feature(traits_in(word))
}

spec fn is_of_one_feature(offered: [Trait]) -> Bool {
  every a in offered {
    every b in offered { a.feature == b.feature }
  }
}

spec fn is_same_set(a: [Trait], b: [Trait]) -> Bool {
  every trait: Trait { a.has(trait) == b.has(trait) }
}

// The first word with each set of traits keeps its place.
pub spec fn plain_parse(words: [Text]) -> [[Trait]] {
  // No word is lost, and no observation is made up.
  claim every word in words {
    any kept in result { is_same_set(kept, traits_in(word)) }
  }

  claim every kept in result {
    any word in words { kept == traits_in(word) }
  }

  last = words.last() else return []
  earlier = plain_parse(words[..words.size - 1])
  if any other in earlier { is_same_set(other, traits_in(last)) } { return earlier }
  earlier + [traits_in(last)]
}

pub spec fn is_allowed(words: [Text]) -> Bool {
  plain_parse(words).size <= 100 and every word in words { is_observation(word) }
}

// Reads an observation from each word. Words that have the same set of traits count once.
pub fn parse(words: [Text]) -> List<Observation> {
  claim succeeds == is_allowed(words)
  claim if succeeds { result == plain_parse(words) }

  var observed = List<Observation>()
  for done, word in words {
    invariant observed == plain_parse(words[..done]) and observed.size <= max_count

    observation = parse_word(word)
    if observed.any(earlier => has_same_traits(earlier, observation)) { continue }

    // Later words can't bring the count back down, so there's no need to read them.
    proof count_never_shrinks(words, done + 1)
    if observed.size == max_count { fail Mistake.too_many }
    observed.push(observation)
  }

  observed
}

proof fn count_never_shrinks(words: [Text], done: Int) {
  require 0 <= done <= words.size
  claim plain_parse(words[..done]).size <= plain_parse(words).size

  if done < words.size { count_never_shrinks(words[..words.size - 1], done) }
}

// Reads a word such as gray/brown. A trait that's named twice counts once.
pub fn parse_word(word: Str) -> Observation {
  claim succeeds == is_observation(word)
  claim if succeeds { result == traits_in(word) }

  var offered = List<Trait>()
  names = word.split('/').list()
  for done, name in names {
    invariant every earlier in names[..done] { trait_called(earlier) is not none }
    invariant offered == without_repeats(names[..done].filter_map(earlier => trait_called(earlier)))

    if name.is_empty() and not word.is_empty() { fail Mistake.empty_part(word) }
    trait = parse_trait(name) else fail Mistake.unknown_trait(name)
    offered.push_unique(trait)
  }

  if offered.any(trait => trait.feature != offered[0].feature) { fail Mistake.mixed_features(word) }
  offered
}

fn parse_trait(name: Str) -> Trait? {
  claim result == trait_called(name)

  Trait.from_name(name.lower_ascii())
}

fn has_same_traits(a: [Trait], b: [Trait]) -> Bool {
  claim result == is_same_set(a, b)

  a.all(trait => b.has(trait)) and b.all(trait => a.has(trait))
}

// Whether the moth has a trait of every observation.
pub spec fn is_match(moth: Moth, observed: [Observation]) -> Bool {
  every observation in observed { has_any(moth, observation) }
}

pub spec fn has_any(moth: Moth, offered: [Trait]) -> Bool {
  any trait in offered { moth.traits.has(trait) }
}

// The first mention of each trait keeps its place.
spec fn without_repeats(named: [Trait]) -> [Trait] {
  claim every trait: Trait { result.has(trait) == named.has(trait) }
  claim result.all_distinct(trait => Int(trait))

  last = named.last() else return []
  earlier = without_repeats(named[..named.size - 1])
  if earlier.has(last) { earlier } else { earlier + [last] }
}

pub spec fn plain_named_traits(observed: [Observation]) -> [Trait] {
  without_repeats(observed.flat_map(observation => observation))
}

// Returns each different trait, in the order first named.
pub fn named_traits(observed: [Observation]) -> List<Trait> {
  claim result == plain_named_traits(observed), result.size <= Trait.all.size

  var named = List<Trait>()
  for done, observation in observed {
    invariant named == plain_named_traits(observed[..done])

    spec earlier = observed[..done].flat_map(offered => offered)
    for position, trait in observation {
      invariant named == without_repeats(earlier + observation[..position])

      named.push_unique(trait)
    }
  }

  proof pigeonhole_in_range(named, trait => Int(trait), 0, Trait.all.size)
  named
}

// Whether the feature's observations have no trait common to them all.
pub fn clash(observed: [Observation], feature: Feature) -> Bool {
  // A visitor is never told that there can be no true match when there could be one.
  claim every moth: Moth {
    if result and moth.has_one_of_each() { not is_match(moth, observed) }
  }

  prove every moth: Moth {
    if moth.has_one_of_each() { species.choices[Int(feature)].has(moth.traits[Int(feature)]) }
  }

  species.choices[Int(feature)].all(trait => {
    observed.any(observation => clashes_with(observation, trait))
  })
}

// Whether the observation is of the trait's feature, but doesn't offer the trait.
fn clashes_with(observation: [Trait], trait: Trait) -> Bool {
  observation.all(offered => offered.feature == trait.feature and offered != trait)
}
