// The deck, stored as one bit array for each hole. A search reads only the arrays of the needled
// holes, and each word of one answers for 64 cards.
import masks
import ./blocks { Block, block_cards, block_words, is_set, word_bits }
import ./notches { Holes, hole_count }

// Bit b of by_hole[h][w] is set if card 64 * w + b is notched at hole h.
pub type Deck { by_hole: List<List<u64>>, pub readonly size: Size }
  claim @by_hole.size == hole_count
  claim every words in @by_hole { words.size == blocks.block_count(@size) * block_words }

pub spec fn Deck.is_notched(self, card: Int, hole: Int) -> Bool {
  0 <= hole < @by_hole.size and is_set(@by_hole[hole], card)
}

// A card falls when no needle is left in an uncut hole.
pub spec fn Deck.falls(self, card: Int, needles: Holes) -> Bool {
  every hole in 0..hole_count {
    if has_bit(needles, hole) { @is_notched(card, hole) }
  }
}

// Makes a deck of `size` cards, asking for the notches of each.
pub fn Deck.punch(size: Size, notches_of: pure fn(Size) -> Holes) -> Deck {
  claim result.size == size
  claim every card in 0..size {
    every hole in 0..hole_count {
      result.is_notched(card, hole) == has_bit(notches_of(card), hole)
    }
  }

  word_count = size.ceil_div(word_bits)
  var by_hole = List.filled_by(hole_count, _ => blocks.empty_array(size))
  for word in 0..word_count {
    invariant every hole in 0..hole_count {
      every done in 0..word { holds(by_hole[hole][done], hole, done, size, notches_of) }
    }

    store_words(edit by_hole, word, punch_word(word, size, notches_of))
  }

  Deck { by_hole, size }
}

// Returns each hole's word for one run of 64 cards, or fewer at the end of the deck.
inline fn punch_word(
  word: Size,
  size: Size,
  notches_of: pure fn(Size) -> Holes,
) -> [u64; hole_count] {
  require word * word_bits < size
  claim every hole in 0..hole_count { holds(result[hole], hole, word, size, notches_of) }

  first = word * word_bits
  var square = [u64(0); word_bits]
  for bit in 0..min(word_bits, size - first) {
    invariant every done in 0..bit { square[done] == notches_of(first + done) }

    square[bit] = notches_of(first + bit)
  }

  transpose(edit square)
  square
}

inline fn store_words(edit by_hole: [List<u64>], word: Size, words: [u64; hole_count]) {
  require by_hole.size == hole_count
  claim every hole in 0..hole_count {
    by_hole[hole] == (old by_hole)[hole].with_item_at(word, words[hole])
  }

  for hole in 0..hole_count { by_hole[hole][word] = words[hole] }
}

// Whether `bits` is the right word for this hole, at this place in its array.
spec fn holds(
  bits: u64,
  hole: Int,
  word: Int,
  size: Size,
  notches_of: pure fn(Size) -> Holes,
) -> Bool {
  every bit in 0..word_bits {
    if 0 <= word * word_bits + bit < size {
      has_bit(bits, bit) == has_bit(notches_of(word * word_bits + bit), hole)
    }
  }
}

// Returns those of some cards of block `number` that are notched at every needle, and so fall out.
pub inline fn Deck.shake(self, cards: Block, number: Size, needles: Holes) -> Block {
  require number < blocks.block_count(@size)
  claim every position in 0..block_cards {
    card = number * block_cards + position
    is_set(result, position) == (is_set(cards, position) and @falls(card, needles))
  }

  var falling = cards
  keep_notched(edit falling, @by_hole, number, needles)
  falling
}

inline fn keep_notched(edit falling: Block, by_hole: [List<u64>], number: Size, needles: Holes) {
  proved require by_hole.size == hole_count
  proved require every words in by_hole { (number + 1) * block_words <= words.size }
  claim never panics
  claim terminates
  claim every position in 0..block_cards {
    is_set(falling, position)
      == (is_set(old falling, position)
        and slips_off(by_hole, number * block_cards + position, needles, hole_count))
  }

  var remaining = needles
  spec var from = 0
  while remaining != 0 {
    invariant every bit in 0..hole_count {
      has_bit(remaining, bit) == (bit >= from and has_bit(needles, bit))
    }

    invariant every position in 0..block_cards {
      is_set(falling, position)
        == (is_set(old falling, position)
          and slips_off(by_hole, number * block_cards + position, needles, from))
    }

    decreases remaining

    hole = masks.first_set_bit(remaining)
    blocks.keep_common(edit falling, by_hole[hole], number)
    remaining = masks.clear_first_set_bit(remaining)
    spec from = hole + 1
  }
}

// Whether the card is notched at every needle below hole `end`.
spec fn slips_off(by_hole: [List<u64>], card: Int, needles: Holes, end: Int) -> Bool {
  every hole in 0..end {
    if has_bit(needles, hole) { hole < by_hole.size and is_set(by_hole[hole], card) }
  }
}

// Turns a word for each of 64 cards into a word for each of 64 holes. It swaps the square's two
// off-diagonal quarters, then does the same inside each quarter, and so on down to single bits.
simd fn transpose(edit square: [u64; word_bits]) {
  claim every row in 0..64 {
    every column in 0..64 {
      has_bit(square[row], column) == has_bit((old square)[column], row)
    }
  }

  swap_quarters(edit square, 32, 0x0000_0000_ffff_ffff)
  swap_quarters(edit square, 16, 0x0000_ffff_0000_ffff)
  swap_quarters(edit square, 8, 0x00ff_00ff_00ff_00ff)
  swap_quarters(edit square, 4, 0x0f0f_0f0f_0f0f_0f0f)
  swap_quarters(edit square, 2, 0x3333_3333_3333_3333)
  swap_quarters(edit square, 1, 0x5555_5555_5555_5555)
}

// `side` is the side of a quarter, and `low_columns` has the lower half of each 2 * side columns.
inline fn swap_quarters(edit square: [u64; word_bits], side: Int, low_columns: u64) {
  for top in 0..word_bits by 2 * side {
    for row in top..top + side {
      difference = ((square[row] >> side) ^ square[row + side]) & low_columns
      square[row] ^= difference << side
      square[row + side] ^= difference
    }
  }
}
