// Why a pile can be counted and listed a block at a time.
part of search

// A block that has just a pile's cards lists them, and has as many bits as there are of them.
pub proof fn block_is_found(search: Search, kind: Kind, number: Size, block: Block) {
  require search.are_found(kind, block, number)
  claim blocks.cards_of(block, number * block_cards, block_cards)
    == search.found_in_block(kind, number)
  claim range_list(0, block_cards).count(position => is_set(block, position))
    == search.found_in_block(kind, number).size
}

pub proof fn found_splits(search: Search, kind: Kind, start: Int, middle: Int, end: Int) {
  require start <= middle <= end
  claim search.found(kind, start, end)
    == search.found(kind, start, middle) + search.found(kind, middle, end)

  range_list_join(start, middle, end)
}

// The last block's padding adds nothing.
pub proof fn blocks_cover_the_deck(search: Search, kind: Kind) {
  size = search.collection.deck.size
  claim search.found_before_block(kind, blocks.block_count(size)) == search.found(kind, 0, size)

  found_splits(search, kind, 0, size, blocks.block_count(size) * block_cards)
}

// A block's cards come right after those of the earlier blocks in the whole pile.
pub proof fn block_is_next(search: Search, kind: Kind, number: Int) {
  size = search.collection.deck.size

  require 0 <= number < blocks.block_count(size)

  before = search.found_before_block(kind, number).size
  after = search.found_before_block(kind, number + 1).size
  claim after == before + search.found_in_block(kind, number).size
  claim after <= search.found(kind, 0, size).size
  claim search.found(kind, 0, size)[before..after] == search.found_in_block(kind, number)

  blocks_cover_the_deck(search, kind)
  found_splits(search, kind, 0, number * block_cards, (number + 1) * block_cards)
  found_splits(search, kind, 0, (number + 1) * block_cards, blocks.block_count(size) * block_cards)
}

pub spec fn Search.finds_none(self, number: Size) -> Bool {
  every position in 0..block_cards {
    card = number * block_cards + position
    not @finds(:matches, card) and not @finds(:false_drops, card)
  }
}

// Once a block's pile is empty, more observations can't put a card back in it.
pub proof fn nothing_falls_later(
  search: Search,
  done: Int,
  later: Int,
  number: Size,
  fallen: Block,
) {
  require 0 <= done <= later <= search.observed.size, search.first(done).are_fallen(fallen, number)
  require every position in 0..block_cards { not is_set(fallen, position) }
  claim search.first(later).finds_none(number)

  plain.matches_fall(search.collection.moths, search.observed[..later])
}
