import ./collection { Collection }
import ./model {
  Listed, guesses, notch_count, one_by_one, plain_identify, several_blocks,
  several_blocks_collection,
}
import ./observations { Observation }
import ./species { Moth }
import ./traits { Feature, Trait }

fn Collection.list(self, observed: [Observation], ruled_out: [Trait] = []) -> Listed {
  piles = identify(Search { collection: self, observed, ruled_out })
  Listed {
    matches: piles.cards(:matches, 0, piles.size(:matches)),
    false_drops: piles.cards(:false_drops, 0, piles.size(:false_drops)),
    put_aside: piles.cards(:put_aside, 0, piles.size(:put_aside)),
  }
}

test "it agrees with a plain check of any moths" (moths: List<Moth>, observed: List<Observation>) {
  expect Collection(moths).list(observed) == plain_identify(moths, observed)
}

// Generated moths and traits seldom meet, so this asks for traits that some of the moths have.
test "it agrees with a plain check of invented moths, on every trait and on pairs" {
  moths = species.invent_first(300)
  collection = Collection(moths)
  var false_drop_count = 0
  for trait in Trait.all {
    piles = collection.list([[trait]])
    expect piles == plain_identify(moths, [[trait]])
    expect collection.list([[trait], [:night]]) == plain_identify(moths, [[trait], [:night]])
    false_drop_count += piles.false_drops.size
  }

  expect false_drop_count > 100
}

test "a moth falls out for any choice of its own traits" {
  moths = species.invent_first(70)
  collection = Collection(moths)
  index = each(0, 63, 64, 69)
  for choice in 0..256 {
    seen = moths[index].traits.filter(trait => (choice >> Int(trait.feature)) & 1 == 1)
    expect collection.list(one_by_one(seen)).matches.has(index)
  }
}

test "two traits of one feature find only false drops" {
  piles = Collection(species.invent_first(1000)).list([[:summer], [:winter]])
  expect piles.matches.is_empty() and not piles.false_drops.is_empty()
}

test "two of gray's holes and two of brown's aren't enough" {
  moths = species.invent_first(300).filter(moth => {
    2 <= notch_count(moth, :gray) < 4 and 2 <= notch_count(moth, :brown) < 4
  })

  expect moths.size > 10
  expect Collection(moths).list([[:gray, :brown]]) == Listed { matches: [], false_drops: [] }
}

test "observations that overlap match only the trait that they share" {
  collection = Collection(species.invent_first(300))
  expect collection.list([[:gray, :brown], [:brown, :black]]).matches
    == collection.list([[:brown]]).matches
}

test "any stretch of a pile is that stretch of the plain one" (moth: u8, choice: u8, a: u8, b: u8) {
  seen = several_blocks[moth].traits.filter(trait => (choice >> Int(trait.feature)) & 1 == 1)
  observed = one_by_one(seen)
  piles = identify(Search { collection: several_blocks_collection, observed })
  expected = plain_identify(several_blocks, observed)
  for (kind, cards) in [
    (Kind.matches, expected.matches),
    (Kind.false_drops, expected.false_drops),
  ] {
    expect piles.size(kind) == cards.size
    (start, end) = (cards.size * min(a, b) / 255, cards.size * max(a, b) / 255)
    expect piles.cards(kind, start, end) == cards[start..end]
  }
}

test "a page may start at any card, even where blocks meet or have none" {
  seen: List<Trait> = each([:oak, :night], [:oak, :night, :eyed, :green])
  observed = one_by_one(seen)
  piles = identify(Search { collection: several_blocks_collection, observed })
  expected = plain_identify(several_blocks, observed)
  for (kind, cards) in [
    (Kind.matches, expected.matches),
    (Kind.false_drops, expected.false_drops),
  ] {
    for start in 0..=cards.size {
      end = min(start + 5, cards.size)
      expect piles.cards(kind, start, end) == cards[start..end]
      expect piles.cards(kind, start, start).is_empty()
    }
  }
}

test "it agrees with a plain check on choices of traits" (moth: u8, doubts: [(Feature, u32); 4]) {
  observed = guesses(several_blocks[moth], doubts)
  piles = several_blocks_collection.list(observed)
  expect piles == plain_identify(several_blocks, observed)
  expect piles.matches.count(card => card == moth) == 1
}

// Goes through the cards that fell, and moves those that have a ruled-out trait.
fn plain_rule_out(moths: [Moth], fallen: Listed, ruled_out: [Trait]) -> Listed {
  put_aside = (fallen.matches + fallen.false_drops).filter(card => {
    ruled_out.any(trait => moths[card].traits.has(trait))
  })

  Listed {
    matches: fallen.matches.filter(card => not put_aside.has(card)),
    false_drops: fallen.false_drops.filter(card => not put_aside.has(card)),
    put_aside: put_aside.sorted(),
  }
}

test "it agrees with a plain check when traits are ruled out" (
  moth: u8,
  doubts: [(Feature, u32); 3],
  ruled_out: List<Trait>,
) {
  observed = guesses(several_blocks[moth], doubts)
  expect several_blocks_collection.list(observed, ruled_out)
    == plain_rule_out(several_blocks, plain_identify(several_blocks, observed), ruled_out)
}

test "a card that's notched for a ruled-out trait by accident stays in its pile" {
  moths = several_blocks.filter(moth => notch_count(moth, :oak) == 4 and not moth.traits.has(:oak))
  piles = Collection(moths).list([[:eyed]], [:oak])
  expect piles == plain_identify(moths, [[:eyed]])
  expect not piles.matches.is_empty() and not piles.false_drops.is_empty()
}

test "ruling out the trait that was observed leaves just its false drops" {
  fallen = plain_identify(several_blocks, [[:oak]])
  expect several_blocks_collection.list([[:oak]], [:oak])
    == Listed { matches: [], false_drops: fallen.false_drops, put_aside: fallen.matches }
}
