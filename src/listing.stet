// The entry that a pile has for each card. There can be hundreds of thousands, so they're copied
// together from phrases that are made when the program is built.
part proofs/listing

import ./bundles { Bundles, moth_of }
import ./explanation
import ./names
import ./notches { Hole, Holes, notches_per_trait }
import ./species { Moth }
import ./spool { Phrase }
import ./traits { Trait }

// A card's number is written as its thousands and then its last three digits.
const number_starts = List.filled_by(species.count / 1000 + 1, n => Phrase<8>("\n#{n}"))
const number_ends = List.filled_by(1000, n => Phrase<4>(n.zero_pad(3)))
const genera = List.filled_by(names.word_count, n => Phrase<16>(" {names.genus(n)} "))
const epithets = List.filled_by(names.word_count, n => Phrase<16>("{names.epithet(n)}\n "))
const trait_words = bundles.all.map(own => Phrase<32>(own.map(trait => " {trait.name}").join("")))

pub const description_room = 8 + 4 + 16 + 16 + 32 * bundles.group_count + 1

// What `describe` has to write.
pub spec fn description(index: species.Index, moth: Moth) -> [u8] {
  "\n#{index + 1} {names.of_species(index)}\n ".bytes + spelled(moth.traits) + "\n".bytes
}

spec fn spelled(traits: [Trait]) -> [u8] { traits.flat_map(trait => " {trait.name}".bytes) }

// Writes a card's number, name and traits, and returns their size.
pub inline fn describe(edit room: [u8], index: species.Index, moth: Bundles) -> Size {
  require room.size >= description_room
  claim result <= description_room and room[..result] == description(index, moth_of(moth))

  var at: Size = 0
  number = index + 1
  if number < 1000 {
    number_starts[number].put(edit room, edit at)
  } else {
    number_starts[number / 1000].put(edit room, edit at)
    number_ends[number % 1000].put(edit room, edit at)
  }

  proof number_is_right(number)
  prove room[..at] == "\n#{number}".bytes

  (genus, epithet) = names.word_numbers(index)
  genera[genus].put(edit room, edit at)
  epithets[epithet].put(edit room, edit at)
  proof name_is_right(index)
  spec heading = "\n#{number} {names.of_species(index)}\n ".bytes
  prove room[..at] == heading

  for group, bundle in moth {
    invariant at <= 44 + 32 * group
    invariant room[..at] == heading + moth[..group].flat_map(done => trait_words[done].text())

    trait_words[bundle].put(edit room, edit at)
  }

  proof trait_words_are_right(moth)
  room[at] = '\n'
  at + 1
}

pub fn hole_number(hole: Hole) -> Text { "{hole + 1}" }

pub fn hole_numbers(holes: Holes) -> Text {
  notches.list(holes).map(hole => hole_number(hole)).join(" ")
}

// Each hole in turn has a line here for every set of culprits, in the order of their bits.
const cut_lines = List.filled_by(notches.hole_count, hole => lines_for(hole)).flatten()
const line_counts = List.filled_by(notches.hole_count, hole => lines_for(hole).size)

fn lines_for(hole: Hole) -> List<Phrase<128>> {
  List.filled_by(1 << explanation.suspects(hole).size, culprits => {
    trait_names = explanation.name_culprits(hole, u16(culprits)).map(trait => trait.name)
    Phrase<128>(
      "    hole {hole_number(hole).pad_start(2)} was cut by {trait_names.join(" and ")}\n"
    )
  })
}

// What an explanation can say about one trait.
data Wording {
  yes: Phrase<64>,
  no: Phrase<32>,
  instead: Phrase<32>,
  first_lines: [Size; notches_per_trait],  // where each of its holes starts in cut_lines
}

const wordings = Trait.all.map(trait => {
  holes = notches.of_trait(trait)
  var first_lines = [Size(0); notches_per_trait]
  for needle, hole in notches.list(holes) { first_lines[needle] = line_counts[..hole].sum() }

  Wording {
    yes: Phrase<64>("  {trait.name}: yes, which cut holes {hole_numbers(holes)}\n"),
    no: Phrase<32>("  {trait.name}: NO, it has "),
    instead: Phrase<32>("{trait.name} instead, but\n"),
    first_lines,
  }
})

const verdict_room = 32 + 32 + 128 * notches_per_trait

pub fn false_drop_room(wanted: [Trait]) -> Size { description_room + wanted.size * verdict_room }

// Describes a false drop, accounts for the needles of each wanted trait, and returns the size of it
// all.
pub inline fn describe_false_drop(
  edit room: [u8],
  index: species.Index,
  moth: Bundles,
  wanted: [Trait],
) -> Size {
  var at = describe(edit room[..description_room], index, moth)
  for trait in wanted {
    at += give_verdict(edit room[at..at + verdict_room], moth, trait)
  }

  at
}

inline fn give_verdict(edit room: [u8], moth: Bundles, wanted: Trait) -> Size {
  var at: Size = 0
  wording = wordings[Int(wanted)]
  actual = bundles.trait_of(moth, wanted.feature)
  if actual == wanted {
    wording.yes.put(edit room, edit at)
    return at
  }

  wording.no.put(edit room, edit at)
  wordings[Int(actual)].instead.put(edit room, edit at)
  blame = explanation.blame(moth, wanted)
  for needle in 0..notches_per_trait {
    cut_lines[wording.first_lines[needle] + blame[needle]].put(edit room, edit at)
  }

  at
}
