fn distinct_compounds(starts: [Text], ends: [Text]) -> Int {
  Set.of(List.filled_by(1000, number => compound(starts, ends, number))).size
}

test "no two species share a name" {
  expect distinct_compounds(genus_starts, genus_ends) == 1000
  expect distinct_compounds(epithet_starts, epithet_ends) == 1000
  expect shuffle_factor.gcd(species.count) == 1
}
