// Bit arrays that have a bit for each card. A search works through them a block at a time, so that
// the cards that are still falling stay in vector registers and take no memory.
import masks

pub const word_bits = 64
pub const block_words = 32
pub const block_cards = block_words * word_bits
const cache_line_words = 8
const prefetch_distance = 2  // in blocks

pub type Block = [u64; block_words]

// Bit b of word w stands for position 64 * w + b.
pub spec fn is_set(words: [u64], position: Int) -> Bool {
  0 <= position < word_bits * words.size
    and has_bit(words[position / word_bits], position % word_bits)
}

pub spec fn is_rising(cards: [Int]) -> Bool {
  every i in 0..cards.size {
    every j in i + 1..cards.size { cards[i] < cards[j] }
  }
}

pub fn block_count(card_count: Size) -> Size { card_count.ceil_div(block_cards) }

// Returns a bit array with no bit set, padded to a whole number of blocks.
pub fn empty_array(card_count: Size) -> List<u64> {
  claim result.size == block_count(card_count) * block_words
  claim every card: Int { not is_set(result, card) }

  List.filled(block_count(card_count) * block_words, u64(0))
}

pub fn set(edit array: [u64], card: Size) {
  claim every other: Int {
    is_set(array, other) == (other == card or is_set(old array, other))
  }

  array[card / word_bits] |= u64(1) << (card % word_bits)
}

pub inline fn no_bits() -> Block {
  claim every position in 0..block_cards { not is_set(result, position) }

  [u64(0); block_words]
}

// Returns a block that has its first `count` bits set, or all of them if it has no more.
pub inline fn first_bits(count: Size) -> Block {
  claim every position in 0..block_cards { is_set(result, position) == (position < count) }

  var block = [u64.max_value(); block_words]
  if count < block_cards {
    for word in 0..block_words { block[word] = low_bits(count - word * word_bits) }
  }

  block
}

fn low_bits(count: Int) -> u64 {
  if count <= 0 { 0 } else if count < word_bits { (u64(1) << count) - 1 } else { u64.max_value() }
}

// Keeps the bits that are also set in block `number` of the array.
pub inline fn keep_common(edit block: Block, array: [u64], number: Size) {
  proved require (number + 1) * block_words <= array.size
  claim every position in 0..block_cards {
    is_set(block, position)
      == (is_set(old block, position) and is_set(array, number * block_cards + position))
  }

  // A search reads one block from each of many arrays in turn, which the processor may not foresee.
  // Asking for a later block of this array now gives it time to reach the cache.
  for line in 0..block_words by cache_line_words {
    array.prefetch((number + prefetch_distance) * block_words + line)
  }

  words = array.chunk(number, block_words)
  for word in 0..block_words { block[word] &= words[word] }
}

// Adds the bits that are set in `more`.
pub inline fn gather(edit block: Block, more: Block) {
  claim every position in 0..block_cards {
    is_set(block, position) == (is_set(old block, position) or is_set(more, position))
  }

  for word in 0..block_words { block[word] |= more[word] }
}

pub inline fn difference(block: Block, removed: Block) -> Block {
  claim every position in 0..block_cards {
    is_set(result, position) == (is_set(block, position) and not is_set(removed, position))
  }

  var left = block
  for word in 0..block_words { left[word] &= ~removed[word] }
  left
}

pub inline fn is_empty(block: Block) -> Bool {
  claim if result {
    every position in 0..block_cards { not is_set(block, position) }
  }

  var any_bits: u64 = 0
  for word in 0..block_words { any_bits |= block[word] }
  any_bits == 0
}

pub inline fn count(block: Block) -> Size {
  claim result == range_list(0, block_cards).count(position => is_set(block, position))

  var total = 0
  for word in 0..block_words {
    invariant total == range_list(0, word * word_bits).count(position => is_set(block, position))

    proof count_word(block, word)
    total += block[word].count_ones()
  }

  total
}

proof fn count_word(block: Block, word: Int) {
  require 0 <= word < block_words
  claim range_list(0, (word + 1) * word_bits).count(position => is_set(block, position))
    == range_list(0, word * word_bits).count(position => is_set(block, position))
      + block[word].count_ones()

  prove block[word].count_ones() == range_list(0, word_bits).count(bit => has_bit(block[word], bit))
  prove every end in 0..=word_bits {
    range_list(0, word * word_bits + end).count(position => is_set(block, position))
      == range_list(0, word * word_bits).count(position => is_set(block, position))
        + range_list(0, end).count(bit => has_bit(block[word], bit))
  }
}

// The cards that a block's set bits below `end` stand for, if its first card is `first`.
pub spec fn cards_of(block: Block, first: Int, end: Int) -> [Int] {
  range_list(first, first + end).filter(card => is_set(block, card - first))
}

// Adds the card that each set bit stands for, in rising order, given that this is block `number`.
pub inline fn list_cards(block: Block, number: Size, edit cards: List<Size>) {
  proved require (number + 1) * block_cards <= 1 << 56
  claim never panics
  claim terminates
  claim cards == old cards + cards_of(block, number * block_cards, block_cards)

  for word, bits in block {
    invariant cards == old cards + cards_of(block, number * block_cards, word * word_bits)

    first = number * block_cards + word * word_bits
    var remaining = bits
    spec var from = 0
    while remaining != 0 {
      invariant 0 <= from <= word_bits
      invariant every bit in 0..word_bits {
        has_bit(remaining, bit) == (bit >= from and has_bit(bits, bit))
      }

      invariant cards == old cards + cards_of(block, number * block_cards, word * word_bits + from)
      decreases remaining

      bit = masks.first_set_bit(remaining)
      proof skip_clear(block, number * block_cards, word, from, bit)
      cards.push(first + bit)
      remaining = masks.clear_first_set_bit(remaining)
      spec from = bit + 1
    }

    proof skip_clear(block, number * block_cards, word, from, word_bits)
  }
}

// A run of clear bits adds no cards.
proof fn skip_clear(block: Block, first: Int, word: Int, from: Int, to: Int) {
  require 0 <= word < block_words, 0 <= from <= to <= word_bits
  require every bit in from..to { not has_bit(block[word], bit) }
  claim cards_of(block, first, word * word_bits + to)
    == cards_of(block, first, word * word_bits + from)
}
