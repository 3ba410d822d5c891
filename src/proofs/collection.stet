// Why a pile can be counted and listed a block at a time.
part of collection

// A block that has just a pile's cards lists them, and has as many bits as there are of them.
proof fn block_is_found(search: Search, kind: Kind, number: Size, block: Block) {
  require every position in 0..block_cards {
    is_set(block, position) == search.finds(kind, number * block_cards + position)
  }

  claim blocks.cards_of(block, number * block_cards, block_cards)
    == search.found_in_block(kind, number)
  claim range_list(0, block_cards).count(position => is_set(block, position))
    == search.found_in_block(kind, number).size
}

proof fn found_splits(search: Search, kind: Kind, start: Int, middle: Int, end: Int) {
  require start <= middle <= end
  claim search.found(kind, start, end)
    == search.found(kind, start, middle) + search.found(kind, middle, end)

  range_list_join(start, middle, end)
}

// The last block's padding adds nothing.
proof fn blocks_cover_the_deck(search: Search, kind: Kind) {
  size = search.collection.deck.size
  claim search.found_before_block(kind, blocks.block_count(size)) == search.found(kind, 0, size)

  found_splits(search, kind, 0, size, blocks.block_count(size) * block_cards)
}

// A block's cards come right after those of the earlier blocks in the whole pile.
proof fn block_is_next(search: Search, kind: Kind, number: Int) {
  size = search.collection.deck.size

  require 0 <= number < blocks.block_count(size)

  before = search.found_before_block(kind, number).size
  after = search.found_before_block(kind, number + 1).size
  claim after == before + search.found_in_block(kind, number).size
  claim after <= search.found(kind, 0, size).size
  claim search.found(kind, 0, size)[before..after] == search.found_in_block(kind, number)

  blocks_cover_the_deck(search, kind)
  found_splits(search, kind, 0, number * block_cards, (number + 1) * block_cards)
  found_splits(search, kind, 0, (number + 1) * block_cards, blocks.block_count(size) * block_cards)
}

proof fn counts_add_up(search: Search, kind: Kind, block_sizes: [u16], end: Int) {
  require search.are_counts(kind, block_sizes), 0 <= end <= block_sizes.size
  claim block_sizes[..end].sum(size => Int(size)) == search.found_before_block(kind, end).size

  if end > 0 { counts_add_up(search, kind, block_sizes, end - 1) }
}

proof fn found_is_rising(search: Search, kind: Kind, end: Int) {
  claim blocks.is_rising(search.found(kind, 0, end))
  claim every card in search.found(kind, 0, end) { 0 <= card < end and search.finds(kind, card) }
}
