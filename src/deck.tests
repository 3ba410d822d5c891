import random

// The plain version, which tries each card at each hole.
fn plain_shake(cards: [Holes], needles: Holes) -> List<Size> {
  var fallen = List<Size>()
  for index, card in cards {
    var hangs = false
    for hole in 0..64 {
      if (needles >> hole) & 1 == 1 and (card >> hole) & 1 == 0 { hangs = true }
    }

    if not hangs { fallen.push(index) }
  }

  fallen
}

fn deck_of(cards: [Holes]) -> Deck { Deck.punch(cards.size, index => cards[index]) }

fn Deck.fallen(self, needles: Holes) -> List<Size> {
  var cards = List<Size>()
  for number in 0..blocks.block_count(@size) {
    block = blocks.first_bits(@size - number * block_cards)
    blocks.list_cards(@shake(block, number, needles), number, edit cards)
  }

  cards
}

test "one uncut hole keeps a card on the needles" {
  deck = deck_of([0b011, 0b110, 0b111, 0b000])
  expect deck.fallen(0b010) == [0, 1, 2]
  expect deck.fallen(0b110) == [1, 2]
  expect deck.fallen(0b1000).is_empty()
}

test "with no needles, every card falls and nothing else does" {
  size = each(0, 1, 63, 64, 65, 128, 129, 2047, 2048, 2049, 4096)
  expect deck_of(List.filled(size, u64(0))).fallen(0) == List.filled_by(size, index => index)
}

test "a lone notch is found at every hole and every place in a word" {
  for shift in 0..64 {
    deck = deck_of(List.filled_by(64, index => u64(1) << ((index + shift) % 64)))
    for index in 0..64 {
      expect deck.fallen(u64(1) << ((index + shift) % 64)) == [index]
    }
  }
}

// The needles are few, since many would hold up every card.
test "it agrees with the plain version" (seed: u64, size: u8) {
  var rng = random.new(seed)
  cards = List.filled_by(size, _ => rng.next() | rng.next())
  needles = rng.next() & rng.next() & rng.next() & rng.next()
  expect deck_of(cards).fallen(needles) == plain_shake(cards, needles)
}

test "it agrees with the plain version on any notches" (cards: List<Holes>, needles: Holes) {
  expect deck_of(cards).fallen(needles) == plain_shake(cards, needles)
}

test "many needles find a lone card in any block" {
  var cards = List.filled(2 * block_cards + 1, u64(0xffff_ffff))
  lone = each(0, block_cards - 1, block_cards, 2 * block_cards)
  cards[lone] = u64.max_value()
  expect deck_of(cards).fallen(u64.max_value()) == [lone]
}

test "a search reads only the needled holes" {
  var by_hole = deck_of([0b101, 0b001]).by_hole
  for hole in 0..hole_count {
    if hole != 0 and hole != 2 { by_hole[hole].clear() }
  }

  var falling = blocks.first_bits(2)
  keep_notched(edit falling, by_hole, 0, 0b101)
  expect falling == blocks.first_bits(1)
}
