fn traits(bundles: Bundles) -> List<Trait> { bundles.flat_map(bundle => all[bundle]) }

test "a species' bundles have its traits, in order" (index: species.Index) {
  moth = species.invent(index)
  expect traits(invent(index)) == moth.traits
  expect Feature.all.map(feature => trait_of(invent(index), feature)) == moth.traits
}
