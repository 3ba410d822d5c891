import ./traits { Feature }

data Listed { matches: List<Size>, false_drops: List<Size>, put_aside: List<Size> = [] }

fn Collection.list(self, observed: [Observation], ruled_out: [Trait] = []) -> Listed {
  piles = @identify(observed, ruled_out)
  Listed {
    matches: piles.matches.cards(0, piles.matches.size),
    false_drops: piles.false_drops.cards(0, piles.false_drops.size),
    put_aside: piles.put_aside.cards(0, piles.put_aside.size),
  }
}

// The plain version. It checks every species, with no deck and no superimposed notches.
fn plain_identify(moths: [Moth], observed: [Observation]) -> Listed {
  var piles = Listed { matches: [], false_drops: [] }
  for index, moth in moths {
    if observed.all(offered => offered.any(trait => moth.traits.has(trait))) {
      piles.matches.push(index)
    } else if observed.all(offered => offered.any(trait => notch_count(moth, trait) == 4)) {
      piles.false_drops.push(index)
    }
  }

  piles
}

// How many of a trait's holes the moth's card is notched at.
fn notch_count(moth: Moth, trait: Trait) -> Int {
  notches.holes_of(trait).count(hole => {
    moth.traits.any(own => notches.has(notches.of_trait(own), hole))
  })
}

fn one_by_one(seen: [Trait]) -> List<Observation> { seen.map(trait => List.filled(1, trait)) }

test "it agrees with a plain check of any moths" (moths: List<Moth>, observed: List<Observation>) {
  expect Collection(moths).list(observed) == plain_identify(moths, observed)
}

// Generated moths and traits seldom meet, so this asks for traits that some of the moths have.
test "it agrees with a plain check of invented moths, on every trait and on pairs" {
  moths = species.invent_first(300)
  collection = Collection(moths)
  var false_drop_count = 0
  for trait in Trait.all {
    piles = collection.list([[trait]])
    expect piles == plain_identify(moths, [[trait]])
    expect collection.list([[trait], [:night]]) == plain_identify(moths, [[trait], [:night]])
    false_drop_count += piles.false_drops.size
  }

  expect false_drop_count > 100
}

test "a moth falls out for any choice of its own traits" {
  moths = species.invent_first(70)
  collection = Collection(moths)
  index = each(0, 63, 64, 69)
  for choice in 0..256 {
    seen = moths[index].traits.filter(trait => (choice >> Int(trait.feature)) & 1 == 1)
    expect collection.list(one_by_one(seen)).matches.has(index)
  }
}

test "two traits of one feature find only false drops" {
  piles = Collection(species.invent_first(1000)).list([[:summer], [:winter]])
  expect piles.matches.is_empty() and not piles.false_drops.is_empty()
}

test "two of gray's holes and two of brown's aren't enough" {
  moths = species.invent_first(300).filter(moth => {
    2 <= notch_count(moth, :gray) < 4 and 2 <= notch_count(moth, :brown) < 4
  })

  expect moths.size > 10
  expect Collection(moths).list([[:gray, :brown]]) == Listed { matches: [], false_drops: [] }
}

test "observations that overlap match only the trait that they share" {
  collection = Collection(species.invent_first(300))
  expect collection.list([[:gray, :brown], [:brown, :black]]).matches
    == collection.list([[:brown]]).matches
}

// These fill three blocks, and part of a fourth.
const several_blocks = species.invent_first(3 * block_cards + 100)
const several_blocks_collection = Collection(several_blocks)

test "any stretch of a pile is that stretch of the plain one" (moth: u8, choice: u8, a: u8, b: u8) {
  seen = several_blocks[moth].traits.filter(trait => (choice >> Int(trait.feature)) & 1 == 1)
  observed = one_by_one(seen)
  piles = several_blocks_collection.identify(observed)
  expected = plain_identify(several_blocks, observed)
  for (pile, cards) in [
    (piles.matches, expected.matches),
    (piles.false_drops, expected.false_drops),
  ] {
    expect pile.size == cards.size
    (start, end) = (cards.size * min(a, b) / 255, cards.size * max(a, b) / 255)
    expect pile.cards(start, end) == cards[start..end]
  }
}

test "a page may start at any card, even where blocks meet or have none" {
  seen: List<Trait> = each([:oak, :night], [:oak, :night, :eyed, :green])
  observed = one_by_one(seen)
  piles = several_blocks_collection.identify(observed)
  expected = plain_identify(several_blocks, observed)
  for (pile, cards) in [
    (piles.matches, expected.matches),
    (piles.false_drops, expected.false_drops),
  ] {
    for start in 0..=cards.size {
      end = min(start + 5, cards.size)
      expect pile.cards(start, end) == cards[start..end]
      expect pile.cards(start, start).is_empty()
    }
  }
}

// Each observation offers one of the moth's own traits, so that something falls, and some others.
fn guesses(moth: Moth, doubts: [(Feature, u32)]) -> List<Observation> {
  doubts.map(((feature, others)) => {
    feature.traits().filter(trait => moth.has(trait) or (others >> (Int(trait) % 32)) & 1 == 1)
  })
}

test "it agrees with a plain check on choices of traits" (moth: u8, doubts: [(Feature, u32); 4]) {
  observed = guesses(several_blocks[moth], doubts)
  piles = several_blocks_collection.list(observed)
  expect piles == plain_identify(several_blocks, observed)
  expect piles.matches.count(card => card == moth) == 1
}

// Goes through the cards that fell, and moves those that have a ruled-out trait.
fn plain_rule_out(moths: [Moth], fallen: Listed, ruled_out: [Trait]) -> Listed {
  put_aside = (fallen.matches + fallen.false_drops).filter(card => {
    ruled_out.any(trait => moths[card].traits.has(trait))
  })

  Listed {
    matches: fallen.matches.filter(card => not put_aside.has(card)),
    false_drops: fallen.false_drops.filter(card => not put_aside.has(card)),
    put_aside: put_aside.sorted(),
  }
}

test "it agrees with a plain check when traits are ruled out" (
  moth: u8,
  doubts: [(Feature, u32); 3],
  ruled_out: List<Trait>,
) {
  observed = guesses(several_blocks[moth], doubts)
  expect several_blocks_collection.list(observed, ruled_out)
    == plain_rule_out(several_blocks, plain_identify(several_blocks, observed), ruled_out)
}

test "a card that's notched for a ruled-out trait by accident stays in its pile" {
  moths = several_blocks.filter(moth => notch_count(moth, :oak) == 4 and not moth.has(:oak))
  piles = Collection(moths).list([[:eyed]], [:oak])
  expect piles == plain_identify(moths, [[:eyed]])
  expect not piles.matches.is_empty() and not piles.false_drops.is_empty()
}

test "ruling out the trait that was observed leaves just its false drops" {
  fallen = plain_identify(several_blocks, [[:oak]])
  expect several_blocks_collection.list([[:oak]], [:oak])
    == Listed { matches: [], false_drops: fallen.false_drops, put_aside: fallen.matches }
}

fn plain_steps(moths: [Moth], observed: [Observation]) -> List<Step> {
  List.filled_by(observed.size, last => {
    piles = plain_identify(moths, observed[..last + 1])
    Step { matches: piles.matches.size, false_drops: piles.false_drops.size }
  })
}

test "each step counts a plain search for the observations so far" (
  moth: u8,
  doubts: [(Feature, u32); 3],
) {
  observed = guesses(several_blocks[moth], doubts)
  expect several_blocks_collection.steps(observed) == plain_steps(several_blocks, observed)
}

test "the steps go on once the pile is empty" {
  observed = one_by_one(Feature.color.traits())
  steps = several_blocks_collection.steps(observed)
  expect steps == plain_steps(several_blocks, observed)
  expect steps[9] == Step { matches: 0, false_drops: 0 }
}
