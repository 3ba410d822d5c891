// Card 1 is drawn in main.tests. It isn't a summer moth, and of summer's holes it has only one.
test "each needle gets all the traits that cut it, and an uncut hole gets none" {
  moth = species.invent(0)
  expect explain(moth, :summer).map(cut => (cut.hole + 1, cut.traits))
    == [(20, []), (25, [:dusk]), (35, []), (59, [])]
  expect explain(moth, :clubbed).map(cut => (cut.hole + 1, cut.traits)) == [
    (30, [:blue, :clubbed]),
    (45, [:clubbed]),
    (46, [:clubbed, :dusk]),
    (53, [:clubbed, :winter]),
  ]
}

test "a false drop's own traits account for every needle" {
  collection = Collection(species.invent_first(500))
  for wanted in Trait.all {
    asked: List<Observation> = [[wanted]]
    found = piles.identify(Search { collection, observed: asked })
    for index in found.cards(:false_drops, 0, found.size(:false_drops)) {
      moth = species.invent(index)
      cuts = explain(moth, wanted)
      expect cuts.map(cut => cut.hole) == notches.list(notches.of_trait(wanted))
      for cut in cuts {
        expect not cut.traits.is_empty()
        for trait in cut.traits {
          expect moth.traits.has(trait) and notches.list(notches.of_trait(trait)).has(cut.hole)
        }
      }
    }
  }
}

test "blame names the same traits as explain" (index: species.Index, wanted: Trait) {
  culprits = blame(bundles.invent(index), wanted)
  for needle, cut in explain(species.invent(index), wanted) {
    expect pick(suspects(cut.hole), culprits[needle]) == cut.traits
  }
}
