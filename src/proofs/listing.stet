// Why the ready-made phrases add up to the plain text. A lemma with no parameters is a fact about
// the tables, which the prover checks for every entry.
part of listing

proof fn number_phrases_are_right() {
  claim every n in 0..=species.count / 1000 { number_starts[n].text() == "\n#{n}".bytes }
  claim every n in 0..1000 {
    number_ends[n].text() == [u8('0' + n / 100), u8('0' + n / 10 % 10), u8('0' + n % 10)]
  }
}

proof fn number_is_right(number: Int) {
  require 1 <= number <= species.count
  claim "\n#{number}".bytes
    == if number < 1000 {
      number_starts[number].text()
    } else {
      number_starts[number / 1000].text() + number_ends[number % 1000].text()
    }

  number_phrases_are_right()
  if number >= 1000 {
    // The last three digits come off one at a time.
    prove decimal(number) == decimal(number / 10) + [u8('0' + number % 10)]
      and decimal(number / 10) == decimal(number / 100) + [u8('0' + number / 10 % 10)]
      and decimal(number / 100) == decimal(number / 1000) + [u8('0' + number / 100 % 10)]
  }
}

proof fn name_phrases_are_right() {
  claim every n in 0..names.word_count { genera[n].text() == " {names.genus(n)} ".bytes }
  claim every n in 0..names.word_count { epithets[n].text() == "{names.epithet(n)}\n ".bytes }
}

proof fn name_is_right(index: species.Index) {
  (genus, epithet) = (names.word_numbers(index).0, names.word_numbers(index).1)
  claim genera[genus].text() + epithets[epithet].text() == " {names.of_species(index)}\n ".bytes

  name_phrases_are_right()
}

proof fn bundle_phrases_are_right() {
  claim every bundle, own in bundles.all { trait_words[bundle].text() == spelled(own) }
}

proof fn trait_words_are_right(moth: Bundles) {
  claim moth.flat_map(bundle => trait_words[bundle].text()) == spelled(moth_of(moth).traits)

  bundle_phrases_are_right()
  prove moth == [moth[0], moth[1], moth[2]]
}

proof fn wordings_are_right() {
  claim every trait: Trait { wordings[Int(trait)].yes.text() == yes_line(trait) }
  claim every trait: Trait {
    wordings[Int(trait)].no.text() == "  {trait.name}: NO, it has ".bytes
  }

  claim every trait: Trait {
    wordings[Int(trait)].instead.text() == "{trait.name} instead, but\n".bytes
  }
}

proof fn wording_is_right(trait: Trait) {
  wording = wordings[Int(trait)]
  claim wording.yes.text() == yes_line(trait)
  claim wording.no.text() == "  {trait.name}: NO, it has ".bytes
  claim wording.instead.text() == "{trait.name} instead, but\n".bytes

  wordings_are_right()
}

proof fn first_lines_are_right() {
  claim every trait: Trait {
    every needle, hole in notches.holes_of(trait) {
      wordings[Int(trait)].first_lines[needle] == line_starts[hole]
    }
  }
}

spec fn has_lines_for(phrases: [Phrase<cut_line_room>], hole: Hole) -> Bool {
  line_starts[hole] + explanation.culprit_sets(hole) <= phrases.size
    and every culprits in 0..explanation.culprit_sets(hole) {
      phrases[line_starts[hole] + culprits].text()
        == cut_line(hole, explanation.culprit_list(hole, u16(culprits)))
    }
}

proof fn cut_line_is_right(lines: CutLines, trait: Trait, needle: Int, culprits: Culprits) {
  require 0 <= needle < notches_per_trait

  hole = notches.holes_of(trait)[needle]

  require culprits < explanation.culprit_sets(hole)

  line = wordings[Int(trait)].first_lines[needle] + culprits
  claim line < lines.phrases.size
  claim lines.phrases[line].text() == cut_line(hole, explanation.culprit_list(hole, culprits))

  first_lines_are_right()
}

proof fn hung_lines_are_right() {
  claim every trait: Trait { wordings[Int(trait)].hung.size == explanation.needle_sets }
  claim every trait: Trait {
    every needles in 1..explanation.needle_sets {
      wordings[Int(trait)].hung[needles].text()
        == hung_line(trait, explanation.hole_list(trait, u8(needles)))
    }
  }

  claim every trait: Trait {
    every needles in 0..explanation.needle_sets {
      (needles != 0) == (explanation.hole_list(trait, u8(needles)).size > 0)
    }
  }
}

proof fn hung_line_is_right(trait: Trait, needles: explanation.NeedleSet) {
  holes = explanation.hole_list(trait, needles)
  claim needles < wordings[Int(trait)].hung.size, (needles != 0) == (holes.size > 0)
  claim if needles != 0 {
    wordings[Int(trait)].hung[needles].text() == hung_line(trait, holes)
  }

  hung_lines_are_right()
}
