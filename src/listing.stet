// The entry that a pile has for each card. There can be hundreds of thousands, so they're copied
// together from phrases that are made when the program is built.
import ./names
import ./species { Moth }
import ./spool { Phrase }
import ./traits { Trait }

// A card's number is written as its thousands and then its last three digits.
const number_starts = List.filled_by(species.count / 1000 + 1, n => Phrase<8>("\n#{n}"))
const number_ends = List.filled_by(1000, n => Phrase<4>(n.zero_pad(3)))
const genera = List.filled_by(names.word_count, n => Phrase<16>(" {names.genus(n)} "))
const epithets = List.filled_by(names.word_count, n => Phrase<16>("{names.epithet(n)}\n "))
const trait_words = Trait.all.map(trait => Phrase<16>(" {trait.name}"))

pub const description_room = 8 + 4 + 16 + 16 + 16 * species.feature_count + 1

// Writes a card's number, name and traits, and returns their size.
pub inline fn describe(edit room: [u8], index: species.Index, moth: Moth) -> Size {
  require room.size >= description_room

  var at: Size = 0
  number = index + 1
  if number < 1000 {
    number_starts[number].put(edit room, edit at)
  } else {
    number_starts[number / 1000].put(edit room, edit at)
    number_ends[number % 1000].put(edit room, edit at)
  }

  (genus, epithet) = names.word_numbers(index)
  genera[genus].put(edit room, edit at)
  epithets[epithet].put(edit room, edit at)
  for trait in moth.traits { trait_words[Int(trait)].put(edit room, edit at) }
  room[at] = '\n'
  at + 1
}
