// Why the blocks' counts add up to the piles of a plain check.
part of piles

proof fn counts_add_up(search: Search, kind: Kind, block_sizes: [u16], end: Int) {
  require are_counts(search, kind, block_sizes), 0 <= end <= block_sizes.size
  claim block_sizes[..end].sum(size => Int(size)) == search.found_before_block(kind, end).size

  if end > 0 { counts_add_up(search, kind, block_sizes, end - 1) }
}

proof fn found_is_rising(search: Search, kind: Kind, end: Int) {
  claim blocks.is_rising(search.found(kind, 0, end))
  claim every card in search.found(kind, 0, end) { 0 <= card < end and search.finds(kind, card) }
}

// Skipping the ruled-out moths on the way leaves the same cards as taking them out afterward.
proof fn found_is_left(search: Search, end: Int) {
  moths = search.collection.moths

  require 0 <= end <= moths.size

  claim search.found(:matches, 0, end) == plain.left(
    moths,
    range_list(0, end).filter(card => is_match(moths[card], search.observed)),
    search.ruled_out,
  )
  claim search.found(:false_drops, 0, end) == plain.left(
    moths,
    range_list(0, end).filter(card => {
      not is_match(moths[card], search.observed) and plain.falls(moths[card], search.observed)
    }),
    search.ruled_out,
  )

  if end > 0 { found_is_left(search, end - 1) }
}

// Each card that fell is in exactly one pile.
proof fn piles_add_up(search: Search, end: Int) {
  moths = search.collection.moths

  require 0 <= end <= moths.size

  claim search.found(:put_aside, 0, end).size
      + search.found(:matches, 0, end).size
      + search.found(:false_drops, 0, end).size
    == range_list(0, end).filter(card => is_match(moths[card], search.observed)).size
      + range_list(0, end)
        .filter(card => {
          not is_match(moths[card], search.observed) and plain.falls(moths[card], search.observed)
        }).size

  plain.matches_fall(moths, search.observed)
  if end > 0 { piles_add_up(search, end - 1) }
}
