import ./bundles { Bundles }
import ./species { Moth }
import ./traits { Feature }

// Finds the bundles of a moth that a test made up.
pub fn bundled(moth: Moth) -> Bundles {
  var found = List<Size>()
  for bundle, own in bundles.all {
    if own.all(trait => moth.traits.has(trait)) { found.push(bundle) }
  }

  [first, second, third] = found else panic("a moth has one trait of each feature")
  [first, second, third]
}

// Returns 276 words such as birch/oak, each of which is a different observation.
pub fn food_pairs() -> List<Text> {
  foods = Feature.food.traits()
  var words = List<Text>()
  for position, first in foods {
    for second in foods[..position] { words.push("{first.name}/{second.name}") }
  }

  words
}
