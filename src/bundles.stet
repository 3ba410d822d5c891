// A moth's traits as three numbers, so that listing a card takes three lookups and not eight. The
// features are split into groups, and a bundle is one trait for each feature of a group.
import ./species { feature_count }
import ./traits { Feature, Trait }

pub const group_count = 3

// Group g has the features from group_starts[g] up to group_starts[g + 1].
const group_starts = [0, 2, 6, feature_count]

const groups = List.filled_by(group_count, group => {
  combinations(Feature.all[group_starts[group]..group_starts[group + 1]])
})

// Returns every way to choose a trait for each feature. The last feature's changes fastest.
fn combinations(features: [Feature]) -> List<List<Trait>> {
  var chosen: List<List<Trait>> = [[]]
  for feature in features {
    chosen = chosen.flat_map(earlier => feature.traits().map(trait => earlier + [trait]))
  }

  chosen
}

// The traits of every bundle, a group at a time.
pub const all: List<List<Trait>> = groups.flatten()

// The positions in `all` of a moth's bundles.
pub type Bundles = [Size; group_count]

const group_sizes = groups.map(group => group.size)
const first_bundles = List.filled_by(group_count, group => group_sizes[..group].sum())

pub fn traits(bundles: Bundles) -> List<Trait> { bundles.flat_map(bundle => all[bundle]) }

// Multiplying the hash by a group's size picks the same traits as multiplying it by each of the
// group's numbers of choices in turn.
pub inline fn invent(index: species.Index) -> Bundles {
  tested claim traits(result) == species.invent(index).traits

  var fraction = species.hash(u64(index))
  var bundles = [Size(0); group_count]
  for group in 0..group_count {
    size = u64(group_sizes[group])
    bundles[group] = first_bundles[group] + Int(fraction.mul_high(size))
    fraction *%= size
  }

  bundles
}

const feature_groups =
  Feature.all.map(feature => group_starts.count(start => start <= Int(feature)) - 1)

// Each bundle's traits, in the places of their features. The other places are never read.
const by_feature = all.map(own => {
  var placed = [Trait.plain; feature_count]
  for trait in own { placed[Int(trait.feature)] = trait }
  placed
})

pub inline fn trait_of(bundles: Bundles, feature: Feature) -> Trait {
  by_feature[bundles[feature_groups[Int(feature)]]][Int(feature)]
}
