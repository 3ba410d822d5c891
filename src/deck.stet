// The deck, stored as one bit array for each hole. A search reads only the arrays of the needled
// holes, and each word of one answers for 64 cards.
import masks
import ./notches { Holes, hole_count }

const word_bits = 64

// Bit b of by_hole[h][w] is set if card 64 * w + b is notched at hole h.
pub type Deck { by_hole: List<List<u64>>, pub readonly size: Size }

// Makes a deck of `size` cards, asking for the notches of each.
pub fn Deck.punch(size: Size, notches_of: fn(Size) -> Holes) -> Deck {
  word_count = size.ceil_div(word_bits)
  var by_hole = List.filled_by(hole_count, _ => List.filled(word_count, u64(0)))
  for word in 0..word_count {
    first = word * word_bits
    var square = [u64(0); word_bits]
    for bit in 0..min(word_bits, size - first) { square[bit] = notches_of(first + bit) }
    transpose(edit square)
    for hole in 0..hole_count { by_hole[hole][word] = square[hole] }
  }

  Deck { by_hole, size }
}

// Returns the cards that are notched at every needle, and so fall out, in the deck's order.
pub fn Deck.shake(self, needles: Holes) -> List<Size> {
  var falling = all_cards(@size)
  for hole in notches.list(needles) { keep_notched(edit falling, @by_hole[hole]) }
  set_bits(falling)
}

// Returns a bit array that has each card's bit set, and none of the last word's spare bits.
fn all_cards(size: Size) -> List<u64> {
  var words = List.filled(size / word_bits, u64.max_value())
  if size % word_bits > 0 { words.push((u64(1) << (size % word_bits)) - 1) }
  words
}

simd fn keep_notched(edit falling: [u64], notched: [u64]) {
  require notched.size == falling.size

  for word in 0..falling.size { falling[word] &= notched[word] }
}

fn set_bits(words: [u64]) -> List<Size> {
  var positions = List<Size>()
  for word, bits in words {
    var remaining = bits
    while remaining != 0 {
      positions.push(word * word_bits + masks.first_set_bit(remaining))
      remaining = masks.clear_first_set_bit(remaining)
    }
  }

  positions
}

// Turns a word for each of 64 cards into a word for each of 64 holes. It swaps the square's two
// off-diagonal quarters, then does the same inside each quarter, and so on down to single bits.
simd fn transpose(edit square: [u64; word_bits]) {
  swap_quarters(edit square, 32, 0x0000_0000_ffff_ffff)
  swap_quarters(edit square, 16, 0x0000_ffff_0000_ffff)
  swap_quarters(edit square, 8, 0x00ff_00ff_00ff_00ff)
  swap_quarters(edit square, 4, 0x0f0f_0f0f_0f0f_0f0f)
  swap_quarters(edit square, 2, 0x3333_3333_3333_3333)
  swap_quarters(edit square, 1, 0x5555_5555_5555_5555)
}

// `side` is the side of a quarter, and `low_columns` has the lower half of each 2 * side columns.
inline fn swap_quarters(edit square: [u64; word_bits], side: Int, low_columns: u64) {
  for top in 0..word_bits by 2 * side {
    for row in top..top + side {
      difference = ((square[row] >> side) ^ square[row + side]) & low_columns
      square[row] ^= difference << side
      square[row + side] ^= difference
    }
  }
}
