// The entry that a pile has for each card. There can be hundreds of thousands, so they're copied
// together from phrases that are made when the program is built.
part proofs/listing

import ./bundles { Bundles, moth_of }
import ./explanation { Culprits, NeedleSet }
import ./names
import ./notches { Hole, Holes, notches_per_trait }
import ./species { Moth }
import ./spool { Phrase }
import ./traits { Trait }

// A phrase may overwrite all the bytes that it's padded to, so that's the room that it needs.
const number_start_room = 8
const number_end_room = 4
const name_word_room = 16
const bundle_room = 32

const heading_room = number_start_room + number_end_room + 2 * name_word_room
pub const description_room = heading_room + bundle_room * bundles.group_count + "\n".size

// A card's number is written as its thousands and then its last three digits.
const number_starts =
  List.filled_by(species.count / 1000 + 1, n => Phrase<number_start_room>("\n#{n}"))

const number_ends = List.filled_by(1000, n => Phrase<number_end_room>(n.zero_pad(3)))
const genera = List.filled_by(names.word_count, n => Phrase<name_word_room>(" {names.genus(n)} "))

const epithets =
  List.filled_by(names.word_count, n => Phrase<name_word_room>("{names.epithet(n)}\n "))

const trait_words =
  bundles.all.map(own => Phrase<bundle_room>(own.map(trait => " {trait.name}").join("")))

// What `describe` has to write.
pub spec fn description(index: species.Index, moth: Moth) -> [u8] {
  "\n#{index + 1} {names.of_species(index)}\n ".bytes + spelled(moth.traits) + "\n".bytes
}

spec fn spelled(traits: [Trait]) -> [u8] { traits.flat_map(trait => " {trait.name}".bytes) }

// Writes a card's number, name and traits, and returns their size.
pub inline fn describe(edit room: [u8], index: species.Index, moth: Bundles) -> Size {
  require room.size >= description_room
  claim never panics
  claim result <= description_room and room[..result] == description(index, moth_of(moth))

  var at: Size = 0
  number = index + 1
  if number < 1000 {
    number_starts[number].put(edit room, edit at)
  } else {
    number_starts[number / 1000].put(edit room, edit at)
    number_ends[number % 1000].put(edit room, edit at)
  }

  proof number_is_right(number)
  prove room[..at] == "\n#{number}".bytes

  (genus, epithet) = names.word_numbers(index)
  genera[genus].put(edit room, edit at)
  epithets[epithet].put(edit room, edit at)
  proof name_is_right(index)
  spec heading = "\n#{number} {names.of_species(index)}\n ".bytes
  prove room[..at] == heading

  for group, bundle in moth {
    invariant at <= heading_room + bundle_room * group
    invariant room[..at] == heading + moth[..group].flat_map(done => trait_words[done].text())

    trait_words[bundle].put(edit room, edit at)
  }

  proof trait_words_are_right(moth)
  room[at] = '\n'
  at + 1
}

pub fn hole_number(hole: Hole) -> Text { "{hole + 1}" }

pub fn hole_numbers(holes: Holes) -> Text {
  notches.list(holes).map(hole => hole_number(hole)).join(" ")
}

// A verdict is one short line, or else an opening in two halves and a line for each needle.
const short_verdict_room = 64
const half_opening_room = 32
const cut_line_room = 128

const opening_room = 2 * half_opening_room
const verdict_room = max(short_verdict_room, opening_room + cut_line_room * notches_per_trait)

const line_counts = List.filled_by(notches.hole_count, hole => explanation.culprit_sets(hole))
const line_starts = List.filled_by(notches.hole_count + 1, hole => line_counts[..hole].sum())

// Each hole in turn has a line here for every set of culprits, in the order of their bits.
type CutLines { phrases: List<Phrase<cut_line_room>> }
  claim every hole in 0..notches.hole_count { has_lines_for(@phrases, hole) }

fn CutLines.new() -> CutLines {
  var phrases = List<Phrase<cut_line_room>>()
  for hole in 0..notches.hole_count {
    invariant phrases.size == line_starts[hole]
    invariant every done in 0..hole { has_lines_for(phrases, done) }

    phrases.append(
      List.filled_by(explanation.culprit_sets(hole), culprits => line_for(hole, u16(culprits)))
    )
  }

  CutLines { phrases }
}

fn line_for(hole: Hole, culprits: Culprits) -> Phrase<cut_line_room> {
  claim result.text() == cut_line(hole, explanation.culprit_list(hole, culprits))

  traits = explanation.pick(explanation.suspects(hole), culprits)
  blamed = traits.map(trait => trait.name).join(" and ")
  Phrase<cut_line_room>("    hole {hole_number(hole).pad_start(2)} was cut by {blamed}\n")
}

const cut_lines = CutLines()

// What an explanation can say about one trait.
data Wording {
  yes: Phrase<short_verdict_room>,
  hung: List<Phrase<short_verdict_room>>,  // one for each set of needles that it could hang on
  no: Phrase<half_opening_room>,
  instead: Phrase<half_opening_room>,
  first_lines: [Size; notches_per_trait],  // where each of its holes starts in cut_lines
}

const wordings = Trait.all.map(trait => {
  holes = notches.of_trait(trait)
  var first_lines = [Size(0); notches_per_trait]
  for needle, hole in notches.list(holes) { first_lines[needle] = line_starts[hole] }

  Wording {
    yes: Phrase<short_verdict_room>("  {trait.name}: yes, which cut holes {hole_numbers(holes)}\n"),
    hung: List.filled_by(explanation.needle_sets, needles => hung_phrase(trait, u8(needles))),
    no: Phrase<half_opening_room>("  {trait.name}: NO, it has "),
    instead: Phrase<half_opening_room>("{trait.name} instead, but\n"),
    first_lines,
  }
})

fn hung_phrase(trait: Trait, needles: NeedleSet) -> Phrase<short_verdict_room> {
  holes = explanation.pick(notches.holes_of(trait), needles).map(hole => hole_number(hole))
  noun = if holes.size == 1 { "hole" } else { "holes" }
  Phrase<short_verdict_room>(
    "  {trait.name}: NO, and the card hung on at {noun} {holes.join(" ")}\n"
  )
}

pub fn entry_room(explained: [Trait]) -> Size { description_room + explained.size * verdict_room }

// What `write_entry` has to write.
pub spec fn entry(index: species.Index, moth: Moth, explained: [Trait]) -> [u8] {
  description(index, moth) + explained.flat_map(trait => verdict(moth, trait))
}

// It says yes just when the moth has the trait. Otherwise it lists the trait's uncut holes. If
// there are none, it names the moth's own trait of that feature, and gives the plain explanation.
spec fn verdict(moth: Moth, wanted: Trait) -> [u8] {
  if moth.traits.has(wanted) { return yes_line(wanted) }
  uncut = explanation.uncut_holes(moth, wanted)
  if uncut.size > 0 { return hung_line(wanted, uncut) }
  actual = moth.traits[Int(wanted.feature)]
  "  {wanted.name}: NO, it has {actual.name} instead, but\n".bytes
    + explanation.explain(moth, wanted).flat_map(cut => cut_line(cut.hole, cut.traits))
}

spec fn yes_line(trait: Trait) -> [u8] {
  "  {trait.name}: yes, which cut holes".bytes
    + notches.holes_of(trait).flat_map(hole => " {hole + 1}".bytes)
    + "\n".bytes
}

spec fn hung_line(trait: Trait, holes: [Hole]) -> [u8] {
  "  {trait.name}: NO, and the card hung on at ".bytes
    + (if holes.size == 1 { "hole".bytes } else { "holes".bytes })
    + holes.flat_map(hole => " {hole + 1}".bytes)
    + "\n".bytes
}

spec fn cut_line(hole: Hole, traits: [Trait]) -> [u8] {
  "    hole {"{hole + 1}".pad_start(2)} was cut by ".bytes
    + traits.map(trait => trait.name).join(" and ")
    + "\n".bytes
}

// Describes a card, accounts for the needles of each explained trait, and returns the size of it
// all. A true match needs no explaining, so it's given no traits.
pub inline fn write_entry(
  edit room: [u8],
  index: species.Index,
  moth: Bundles,
  explained: [Trait],
) -> Size {
  proved require room.size >= description_room + explained.size * verdict_room
  claim never panics
  claim result <= description_room + explained.size * verdict_room
  claim result <= room.size and room[..result] == entry(index, moth_of(moth), explained)

  var at = describe(edit room[..description_room], index, moth)
  for done, trait in explained {
    invariant at <= description_room + done * verdict_room
    invariant at <= room.size and room[..at] == entry(index, moth_of(moth), explained[..done])

    at += give_verdict(edit room[at..at + verdict_room], moth, trait)
  }

  at
}

inline fn give_verdict(edit room: [u8], moth: Bundles, wanted: Trait) -> Size {
  proved require room.size >= verdict_room
  claim never panics
  claim result <= verdict_room
  claim result <= room.size and room[..result] == verdict(moth_of(moth), wanted)

  proof wording_is_right(wanted)
  var at: Size = 0
  wording = wordings[Int(wanted)]
  actual = bundles.trait_of(moth, wanted.feature)

  // One lookup settles it, because the moth has just one trait of each feature.
  prove (actual == wanted) == moth_of(moth).traits.has(wanted)
  if actual == wanted {
    wording.yes.put(edit room, edit at)
    return at
  }

  blame = explanation.blame(moth, wanted)
  uncut = explanation.uncut_needles(blame)
  proof explanation.uncut_needles_are_right(blame, moth_of(moth), wanted)
  proof hung_line_is_right(wanted, uncut)
  if uncut != 0 {
    wording.hung[uncut].put(edit room, edit at)
    return at
  }

  wording.no.put(edit room, edit at)
  wordings[Int(actual)].instead.put(edit room, edit at)
  proof wording_is_right(actual)
  spec opening = "  {wanted.name}: NO, it has {actual.name} instead, but\n".bytes
  spec cuts = explanation.explain(moth_of(moth), wanted)
  for needle in 0..notches_per_trait {
    invariant at <= opening_room + cut_line_room * needle and at <= room.size
    invariant room[..at] == opening + cuts[..needle].flat_map(cut => cut_line(cut.hole, cut.traits))

    proof cut_line_is_right(cut_lines, wanted, needle, blame[needle])
    cut_lines.phrases[wording.first_lines[needle] + blame[needle]].put(edit room, edit at)
  }

  at
}
