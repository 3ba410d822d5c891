import ./bundles { Bundles }
import ./species { Moth }

// Finds the bundles of a moth that a test made up.
pub fn bundled(moth: Moth) -> Bundles {
  var found = List<Size>()
  for bundle, own in bundles.all {
    if own.all(trait => moth.has(trait)) { found.push(bundle) }
  }

  [first, second, third] = found else panic("a moth has one trait of each feature")
  [first, second, third]
}
