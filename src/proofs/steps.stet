// Why one pass over the blocks counts every step.
part of steps

proof fn fallen_after(search: Search, done: Int, number: Size, before: Block, after: Block) {
  require 0 <= done < search.observed.size, search.first(done).are_fallen(before, number)
  require search.collection.keeps(
    before,
    after,
    number,
    moth => plain.is_notched_for_any(moth, search.observed[done]),
  )
  claim search.first(done + 1).are_fallen(after, number)
}

proof fn matches_after(search: Search, done: Int, number: Size, before: Block, after: Block) {
  require 0 <= done < search.observed.size, search.first(done).are_found(:matches, before, number)
  require search.collection.keeps(
    before,
    after,
    number,
    moth => has_any(moth, search.observed[done]),
  )
  claim search.first(done + 1).are_found(:matches, after, number)
}

proof fn the_rest_are_false(
  search: Search,
  number: Size,
  fallen: Block,
  matches: Block,
  rest: Block,
) {
  require search.are_fallen(fallen, number), search.are_found(:matches, matches, number)
  require rest == blocks.difference(fallen, matches), search.ruled_out.size == 0
  claim search.are_found(:false_drops, rest, number)
}

proof fn empty_block_is_counted(search: Search, step: Step, number: Size) {
  require number < blocks.block_count(search.collection.deck.size)
  require is_counted(search, step, number), search.finds_none(number)
  claim is_counted(search, step, number + 1)

  block_is_found(search, :matches, number, blocks.no_bits())
  block_is_found(search, :false_drops, number, blocks.no_bits())
  block_is_next(search, :matches, number)
  block_is_next(search, :false_drops, number)
}

proof fn block_is_counted(search: Search, step: Step, number: Size, right: Block, wrong: Block) {
  require number < blocks.block_count(search.collection.deck.size), is_counted(search, step, number)
  require search.are_found(:matches, right, number), search.are_found(:false_drops, wrong, number)

  matches = step.matches + blocks.count(right)
  false_drops = step.false_drops + blocks.count(wrong)
  claim max(matches, false_drops) <= search.collection.deck.size
    and is_counted(search, Step { matches, false_drops }, number + 1)

  block_is_found(search, :matches, number, right)
  block_is_found(search, :false_drops, number, wrong)
  block_is_next(search, :matches, number)
  block_is_next(search, :false_drops, number)
}

proof fn all_are_counted(search: Search, step: Step) {
  require is_counted(search, step, blocks.block_count(search.collection.deck.size))
  require search.ruled_out.size == 0
  claim step.matches == plain.matches(search.collection.moths, search.observed).size
  claim step.false_drops == plain.false_drops(search.collection.moths, search.observed).size

  blocks_cover_the_deck(search, :matches)
  blocks_cover_the_deck(search, :false_drops)
}
