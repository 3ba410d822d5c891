test "a moth has one trait of each feature" (index: Index) {
  expect invent(index).traits.map(trait => trait.feature) == Feature.all
}

test "inventing many gives the same moths as inventing each" {
  expect invent_first(100) == List.filled_by(100, index => invent(index))
}

test "the traits of a feature are about equally common" {
  moths = invent_first(4800)
  for trait in Trait.all {
    fair_share = moths.size / trait.feature.traits().size
    expect fair_share * 3 / 4 < moths.count(moth => moth.traits.has(trait)) < fair_share * 5 / 4
  }
}
