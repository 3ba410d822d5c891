// The plain version. It checks every species, with no deck and no superimposed notches.
fn plain_identify(moths: [Moth], wanted: [Trait]) -> Piles {
  needles = wanted.flat_map(trait => notches.list(notches.of_trait(trait)))
  var piles = Piles { matches: [], false_drops: [] }
  for index, moth in moths {
    if wanted.all(trait => moth.traits.has(trait)) {
      piles.matches.push(index)
    } else if needles.all(hole => is_notched(moth, hole)) {
      piles.false_drops.push(index)
    }
  }

  piles
}

fn is_notched(moth: Moth, hole: notches.Hole) -> Bool {
  moth.traits.any(trait => notches.has(notches.of_trait(trait), hole))
}

test "it agrees with a plain check of any moths" (moths: List<Moth>, wanted: List<Trait>) {
  expect Collection(moths).identify(wanted) == plain_identify(moths, wanted)
}

// Generated moths and traits seldom meet, so this asks for traits that some of the moths have.
test "it agrees with a plain check of invented moths, on every trait and on pairs" {
  moths = species.invent_first(300)
  collection = Collection(moths)
  var false_drop_count = 0
  for trait in Trait.all {
    piles = collection.identify([trait])
    expect piles == plain_identify(moths, [trait])
    expect collection.identify([trait, :night]) == plain_identify(moths, [trait, :night])
    false_drop_count += piles.false_drops.size
  }

  expect false_drop_count > 100
}

test "a moth falls out for any choice of its own traits" {
  moths = species.invent_first(70)
  collection = Collection(moths)
  index = each(0, 63, 64, 69)
  for choice in 0..256 {
    wanted = moths[index].traits.filter(trait => (choice >> Int(trait.feature)) & 1 == 1)
    expect collection.identify(wanted).matches.has(index)
  }
}

test "two traits of one feature find only false drops" {
  piles = Collection(species.invent_first(1000)).identify([:summer, :winter])
  expect piles.matches.is_empty() and not piles.false_drops.is_empty()
}
