// Why a bundle that's picked with one multiplication has the traits that are picked one at a time.
// Its position in its group is a number that has a digit for each feature's pick.
part of bundles

// How many ways there are to choose traits for the features from `start` up to `end`.
spec fn ways(start: Int, end: Int) -> Int {
  require 0 <= start <= end <= feature_count
  decreases end - start
  claim result >= 1

  if start == end { 1 } else { ways(start, end - 1) * choices[end - 1].size }
}

// The number whose digits are the picks for those features.
spec fn picks(hash: u64, start: Int, end: Int) -> Int {
  require 0 <= start <= end <= feature_count
  decreases end - start
  claim 0 <= result < ways(start, end)

  if start == end { return 0 }
  picks(hash, start, end - 1) * choices[end - 1].size + species.pick(hash, end - 1)
}

// The traits that such a number stands for.
spec fn spelled(number: Int, start: Int, end: Int) -> [Trait] {
  require 0 <= start <= end <= feature_count, number >= 0
  decreases end - start

  if start == end { return [] }
  last = choices[end - 1]
  spelled(number / last.size, start, end - 1) + [last[number % last.size]]
}

proof fn product_has_the_picks(hash: u64, start: Int, end: Int) {
  require 0 <= start <= end <= feature_count
  decreases end - start
  claim species.fraction_at(hash, start) * ways(start, end)
    == picks(hash, start, end) * (1 << 64) + species.fraction_at(hash, end)

  if start < end { product_has_the_picks(hash, start, end - 1) }
}

proof fn picks_spell_the_traits(index: species.Index, start: Int, end: Int) {
  require 0 <= start <= end <= feature_count
  decreases end - start
  claim spelled(picks(species.hash(u64(index)), start, end), start, end)
    == species.invent(index).traits[start..end]

  if start < end { picks_spell_the_traits(index, start, end - 1) }
}

// A lemma with no parameters is a fact about the tables, which the prover checks for every entry.
proof fn bundles_have_their_features() {
  claim every group in 0..group_count {
    every bundle in first_bundles[group]..first_bundles[group] + group_sizes[group] {
      all[bundle].size == group_starts[group + 1] - group_starts[group]
        and every position, trait in all[bundle] {
          Int(trait.feature) == group_starts[group] + position
        }
    }
  }
}

proof fn has_features_of(bundle: Int, group: Int) {
  require 0 <= group < group_count
  require first_bundles[group] <= bundle < first_bundles[group] + group_sizes[group]
  claim all[bundle].size == group_starts[group + 1] - group_starts[group]
  claim every position, trait in all[bundle] {
    Int(trait.feature) == group_starts[group] + position
  }

  bundles_have_their_features()
}

proof fn traits_are_placed() {
  claim by_feature.size == all.size
  claim every bundle, own in all {
    every trait in own { by_feature[bundle][Int(trait.feature)] == trait }
  }
}

proof fn bundles_are_in_order() {
  claim every group in 0..group_count {
    group_sizes[group] == ways(group_starts[group], group_starts[group + 1])
  }

  claim every group in 0..group_count {
    every number in 0..group_sizes[group] {
      first_bundles[group] + number < all.size
        and all[first_bundles[group] + number]
          == spelled(number, group_starts[group], group_starts[group + 1])
    }
  }
}

spec fn is_bundle_of(moth: Moth, group: Int, bundle: Int) -> Bool {
  0 <= group < group_count
    and first_bundles[group] <= bundle < first_bundles[group] + group_sizes[group]
    and all[bundle] == moth.traits[group_starts[group]..group_starts[group + 1]]
}

proof fn one_product_picks_a_bundle(index: species.Index, group: Int, fraction: u64) {
  require 0 <= group < group_count

  hash = species.hash(u64(index))

  require fraction == species.fraction_at(hash, group_starts[group])

  product = Int(fraction) * group_sizes[group]
  claim is_bundle_of(species.invent(index), group, first_bundles[group] + product / (1 << 64))
  claim product % (1 << 64) == species.fraction_at(hash, group_starts[group + 1])

  bundles_are_in_order()
  product_has_the_picks(hash, group_starts[group], group_starts[group + 1])
  picks_spell_the_traits(index, group_starts[group], group_starts[group + 1])
}
