test "every trait notches four holes" {
  for trait in Trait.all { expect list(of_trait(trait)).size == 4 }
}

// No needle could tell two such traits apart.
test "no two traits notch the same four holes" {
  expect Set.of(Trait.all.map(trait => of_trait(trait))).size == Trait.all.size
}

test "a set's holes are listed in order, from either end of the edge" {
  expect list(0).is_empty()
  expect list(0x8000_0000_0000_0005) == [0, 2, 63]
}

test "superimposed traits notch the holes of each, and no others" (traits: List<Trait>) {
  each_hole = traits.flat_map(trait => list(of_trait(trait)))
  expect Set.of(list(superimpose(traits))) == Set.of(each_hole)
}
