// A moth's traits as three numbers, so that listing a card takes three lookups and not eight. The
// features are split into groups, and a bundle is one trait for each feature of a group.
part proofs/bundles

import ./species { Moth, choices, feature_count }
import ./traits { Feature, Trait }

pub const group_count = 3

// Group g has the features from group_starts[g] up to group_starts[g + 1].
const group_starts = [0, 2, 6, feature_count]

const groups = List.filled_by(group_count, group => {
  combinations(Feature.all[group_starts[group]..group_starts[group + 1]])
})

// Returns every way to choose a trait for each feature. The last feature's changes fastest.
fn combinations(features: [Feature]) -> List<List<Trait>> {
  var chosen: List<List<Trait>> = [[]]
  for feature in features {
    chosen = chosen.flat_map(earlier => feature.traits().map(trait => earlier + [trait]))
  }

  chosen
}

// The traits of every bundle, a group at a time.
pub const all: List<List<Trait>> = groups.flatten()

const group_sizes = groups.map(group => group.size)
const first_bundles = List.filled_by(group_count, group => group_sizes[..group].sum())

// The positions in `all` of a moth's bundles, which has one from each group.
pub type Bundles = [Size; group_count]
  where every group in 0..group_count {
    first_bundles[group] <= it[group] < first_bundles[group] + group_sizes[group]
  }

// The moth that the bundles stand for.
pub spec fn moth_of(bundles: Bundles) -> Moth {
  claim result.traits == all[bundles[0]] + all[bundles[1]] + all[bundles[2]]
  claim result.has_one_of_each()

  proof has_features_of(bundles[0], 0)
  proof has_features_of(bundles[1], 1)
  proof has_features_of(bundles[2], 2)

  Moth { traits: all[bundles[0]] + all[bundles[1]] + all[bundles[2]] }
}

// Multiplying the hash by a group's size picks the same traits as multiplying it by each of the
// group's numbers of choices in turn.
pub inline fn invent(index: species.Index) -> Bundles {
  claim moth_of(result) == species.invent(index)

  var fraction = species.hash(u64(index))
  var bundles = [Size(0); group_count]
  for group in 0..group_count {
    // After each group, the fraction is the one that the plain version has at that feature.
    invariant fraction == species.fraction_at(species.hash(u64(index)), group_starts[group])
    invariant every done in 0..group { is_bundle_of(species.invent(index), done, bundles[done]) }

    proof one_product_picks_a_bundle(index, group, fraction)
    size = u64(group_sizes[group])
    bundles[group] = first_bundles[group] + Int(fraction.mul_high(size))
    fraction *%= size
  }

  bundles
}

const feature_groups =
  Feature.all.map(feature => group_starts.count(start => start <= Int(feature)) - 1)

// Each bundle's traits, in the places of their features. The other places are never read.
const by_feature = all.map(own => {
  var placed = [Trait.plain; feature_count]
  for trait in own { placed[Int(trait.feature)] = trait }
  placed
})

pub inline fn trait_of(bundles: Bundles, feature: Feature) -> Trait {
  claim result == moth_of(bundles).traits[Int(feature)]

  // Each bundle has its own group's features, and the table has its traits in their places.
  proof {
    has_features_of(bundles[0], 0)
    has_features_of(bundles[1], 1)
    has_features_of(bundles[2], 2)
    traits_are_placed()
  }

  by_feature[bundles[feature_groups[Int(feature)]]][Int(feature)]
}
