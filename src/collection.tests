data Listed { matches: List<Size>, false_drops: List<Size> }

fn Collection.list(self, wanted: [Trait]) -> Listed {
  piles = @identify(wanted)
  Listed {
    matches: piles.matches.cards(0, piles.matches.size),
    false_drops: piles.false_drops.cards(0, piles.false_drops.size),
  }
}

// The plain version. It checks every species, with no deck and no superimposed notches.
fn plain_identify(moths: [Moth], wanted: [Trait]) -> Listed {
  needles = wanted.flat_map(trait => notches.list(notches.of_trait(trait)))
  var piles = Listed { matches: [], false_drops: [] }
  for index, moth in moths {
    if wanted.all(trait => moth.traits.has(trait)) {
      piles.matches.push(index)
    } else if needles.all(hole => is_notched(moth, hole)) {
      piles.false_drops.push(index)
    }
  }

  piles
}

fn is_notched(moth: Moth, hole: notches.Hole) -> Bool {
  moth.traits.any(trait => notches.has(notches.of_trait(trait), hole))
}

test "it agrees with a plain check of any moths" (moths: List<Moth>, wanted: List<Trait>) {
  expect Collection(moths).list(wanted) == plain_identify(moths, wanted)
}

// Generated moths and traits seldom meet, so this asks for traits that some of the moths have.
test "it agrees with a plain check of invented moths, on every trait and on pairs" {
  moths = species.invent_first(300)
  collection = Collection(moths)
  var false_drop_count = 0
  for trait in Trait.all {
    piles = collection.list([trait])
    expect piles == plain_identify(moths, [trait])
    expect collection.list([trait, :night]) == plain_identify(moths, [trait, :night])
    false_drop_count += piles.false_drops.size
  }

  expect false_drop_count > 100
}

test "a moth falls out for any choice of its own traits" {
  moths = species.invent_first(70)
  collection = Collection(moths)
  index = each(0, 63, 64, 69)
  for choice in 0..256 {
    wanted = moths[index].traits.filter(trait => (choice >> Int(trait.feature)) & 1 == 1)
    expect collection.list(wanted).matches.has(index)
  }
}

test "two traits of one feature find only false drops" {
  piles = Collection(species.invent_first(1000)).list([:summer, :winter])
  expect piles.matches.is_empty() and not piles.false_drops.is_empty()
}

// These fill three blocks, and part of a fourth.
const several_blocks = species.invent_first(3 * block_cards + 100)
const several_blocks_collection = Collection(several_blocks)

test "any stretch of a pile is that stretch of the plain one" (moth: u8, choice: u8, a: u8, b: u8) {
  wanted = several_blocks[moth].traits.filter(trait => (choice >> Int(trait.feature)) & 1 == 1)
  piles = several_blocks_collection.identify(wanted)
  plain = plain_identify(several_blocks, wanted)
  for (pile, cards) in [(piles.matches, plain.matches), (piles.false_drops, plain.false_drops)] {
    expect pile.size == cards.size
    (start, end) = (cards.size * min(a, b) / 255, cards.size * max(a, b) / 255)
    expect pile.cards(start, end) == cards[start..end]
  }
}

test "a page may start at any card, even where blocks meet or have none" {
  wanted: List<Trait> = each([:oak, :night], [:oak, :night, :eyed, :green])
  piles = several_blocks_collection.identify(wanted)
  plain = plain_identify(several_blocks, wanted)
  for (pile, cards) in [(piles.matches, plain.matches), (piles.false_drops, plain.false_drops)] {
    for start in 0..=cards.size {
      end = min(start + 5, cards.size)
      expect pile.cards(start, end) == cards[start..end]
      expect pile.cards(start, start).is_empty()
    }
  }
}
