// Why a pile can be counted and listed a block at a time.
part of collection

// A block that has just a pile's cards lists them, and has as many bits as there are of them.
proof fn block_is_found(search: Search, kind: Kind, number: Size, block: Block) {
  require search.are_found(kind, block, number)
  claim blocks.cards_of(block, number * block_cards, block_cards)
    == search.found_in_block(kind, number)
  claim range_list(0, block_cards).count(position => is_set(block, position))
    == search.found_in_block(kind, number).size
}

proof fn found_splits(search: Search, kind: Kind, start: Int, middle: Int, end: Int) {
  require start <= middle <= end
  claim search.found(kind, start, end)
    == search.found(kind, start, middle) + search.found(kind, middle, end)

  range_list_join(start, middle, end)
}

// The last block's padding adds nothing.
proof fn blocks_cover_the_deck(search: Search, kind: Kind) {
  size = search.collection.deck.size
  claim search.found_before_block(kind, blocks.block_count(size)) == search.found(kind, 0, size)

  found_splits(search, kind, 0, size, blocks.block_count(size) * block_cards)
}

// A block's cards come right after those of the earlier blocks in the whole pile.
proof fn block_is_next(search: Search, kind: Kind, number: Int) {
  size = search.collection.deck.size

  require 0 <= number < blocks.block_count(size)

  before = search.found_before_block(kind, number).size
  after = search.found_before_block(kind, number + 1).size
  claim after == before + search.found_in_block(kind, number).size
  claim after <= search.found(kind, 0, size).size
  claim search.found(kind, 0, size)[before..after] == search.found_in_block(kind, number)

  blocks_cover_the_deck(search, kind)
  found_splits(search, kind, 0, number * block_cards, (number + 1) * block_cards)
  found_splits(search, kind, 0, (number + 1) * block_cards, blocks.block_count(size) * block_cards)
}

proof fn counts_add_up(search: Search, kind: Kind, block_sizes: [u16], end: Int) {
  require search.are_counts(kind, block_sizes), 0 <= end <= block_sizes.size
  claim block_sizes[..end].sum(size => Int(size)) == search.found_before_block(kind, end).size

  if end > 0 { counts_add_up(search, kind, block_sizes, end - 1) }
}

proof fn found_is_rising(search: Search, kind: Kind, end: Int) {
  claim blocks.is_rising(search.found(kind, 0, end))
  claim every card in search.found(kind, 0, end) { 0 <= card < end and search.finds(kind, card) }
}

proof fn fallen_after(search: Search, done: Int, number: Size, before: Block, after: Block) {
  require 0 <= done < search.observed.size, search.first(done).are_fallen(before, number)
  require search.collection.keeps(
    before,
    after,
    number,
    moth => plain.is_notched_for_any(moth, search.observed[done]),
  )
  claim search.first(done + 1).are_fallen(after, number)
}

proof fn matches_after(search: Search, done: Int, number: Size, before: Block, after: Block) {
  require 0 <= done < search.observed.size, search.first(done).are_found(:matches, before, number)
  require search.collection.keeps(
    before,
    after,
    number,
    moth => has_any(moth, search.observed[done]),
  )
  claim search.first(done + 1).are_found(:matches, after, number)
}

proof fn the_rest_are_false(
  search: Search,
  number: Size,
  fallen: Block,
  matches: Block,
  rest: Block,
) {
  require search.are_fallen(fallen, number), search.are_found(:matches, matches, number)
  require rest == blocks.difference(fallen, matches), search.ruled_out.size == 0
  claim search.are_found(:false_drops, rest, number)
}

spec fn Search.finds_none(self, number: Size) -> Bool {
  every position in 0..block_cards {
    card = number * block_cards + position
    not @finds(:matches, card) and not @finds(:false_drops, card)
  }
}

// Once a block's pile is empty, more observations can't put a card back in it.
proof fn nothing_falls_later(search: Search, done: Int, later: Int, number: Size, fallen: Block) {
  require 0 <= done <= later <= search.observed.size, search.first(done).are_fallen(fallen, number)
  require every position in 0..block_cards { not is_set(fallen, position) }
  claim search.first(later).finds_none(number)

  plain.matches_fall(search.collection.moths, search.observed[..later])
}

proof fn empty_block_is_counted(search: Search, step: Step, number: Size) {
  require number < blocks.block_count(search.collection.deck.size)
  require search.is_counted(step, number), search.finds_none(number)
  claim search.is_counted(step, number + 1)

  block_is_found(search, :matches, number, blocks.no_bits())
  block_is_found(search, :false_drops, number, blocks.no_bits())
  block_is_next(search, :matches, number)
  block_is_next(search, :false_drops, number)
}

proof fn block_is_counted(search: Search, step: Step, number: Size, right: Block, wrong: Block) {
  require number < blocks.block_count(search.collection.deck.size), search.is_counted(step, number)
  require search.are_found(:matches, right, number), search.are_found(:false_drops, wrong, number)

  matches = step.matches + blocks.count(right)
  false_drops = step.false_drops + blocks.count(wrong)
  claim max(matches, false_drops) <= search.collection.deck.size
    and search.is_counted(Step { matches, false_drops }, number + 1)

  block_is_found(search, :matches, number, right)
  block_is_found(search, :false_drops, number, wrong)
  block_is_next(search, :matches, number)
  block_is_next(search, :false_drops, number)
}

proof fn all_are_counted(search: Search, step: Step) {
  require search.is_counted(step, blocks.block_count(search.collection.deck.size))
  require search.ruled_out.size == 0
  claim step.matches == plain.matches(search.collection.moths, search.observed).size
  claim step.false_drops == plain.false_drops(search.collection.moths, search.observed).size

  blocks_cover_the_deck(search, :matches)
  blocks_cover_the_deck(search, :false_drops)
}

// Skipping the ruled-out moths on the way leaves the same cards as taking them out afterward.
proof fn found_is_left(search: Search, end: Int) {
  moths = search.collection.moths

  require 0 <= end <= moths.size

  claim search.found(:matches, 0, end) == plain.left(
    moths,
    range_list(0, end).filter(card => is_match(moths[card], search.observed)),
    search.ruled_out,
  )
  claim search.found(:false_drops, 0, end) == plain.left(
    moths,
    range_list(0, end).filter(card => {
      not is_match(moths[card], search.observed) and plain.falls(moths[card], search.observed)
    }),
    search.ruled_out,
  )

  if end > 0 { found_is_left(search, end - 1) }
}

// Each card that fell is in exactly one pile.
proof fn piles_add_up(search: Search, end: Int) {
  moths = search.collection.moths

  require 0 <= end <= moths.size

  claim search.found(:put_aside, 0, end).size
      + search.found(:matches, 0, end).size
      + search.found(:false_drops, 0, end).size
    == range_list(0, end).filter(card => is_match(moths[card], search.observed)).size
      + range_list(0, end)
        .filter(card => {
          not is_match(moths[card], search.observed) and plain.falls(moths[card], search.observed)
        }).size

  plain.matches_fall(moths, search.observed)
  if end > 0 { piles_add_up(search, end - 1) }
}
