// Carries out the command that was typed, and chooses the exit code.
import cli
import io
import ./bundles
import ./collection { Collection }
import ./command_line { Find }
import ./drawings
import ./observations { Mistake, max_count }
import ./piles
import ./report
import ./search { Search }
import ./species
import ./steps

// A proof knows a constant this large only by its type, so this one says whose cards it has.
type Exhibit { collection: Collection }
  claim @collection.moths.size == species.count
  claim every index, moth in @collection.moths { moth == species.invent(index) }

fn Exhibit.new() -> Exhibit {
  Exhibit { collection: Collection(species.invent_first(species.count)) }
}

// The cards are punched when the program is built, so a run only has to read them.
const exhibit = Exhibit()

fn find(words: [Text], options: Find) {
  // What's reported is a search of all the species, for just the observations that were made.
  claim before report.write(piles: reported, steps: counted, view: view) {
    reported.search.collection.moths.size == species.count
      and (counted is not none) == options.steps
      and (view is :everything) == options.all
      and (options.all or view == :page(options.page else 1))
      and reported.search.observed == observations.plain_parse(words)
      and if options.not_word is some(word) {
        reported.search.ruled_out == observations.traits_in(word)
          and reported.search.ruled_out.size > 0
      } else {
        reported.search.ruled_out.size == 0
      }
  }

  claim if succeeds { report.write returned _ }
  claim report.write.calls.size <= 1

  // The words are refused just when one isn't an observation, or too many are different.
  claim (fails Mistake(_))
    == not (observations.is_allowed(words)
      and if options.not_word is some(word) { observations.is_observation(word) } else { true })

  observed = observations.parse(words)
  ruled_out = if options.not_word is some(word) { observations.parse_word(word) } else { [] }
  search = Search { collection: exhibit.collection, observed, ruled_out }

  started = if options.time { Clock.monotonic() } else { none }
  found = piles.identify(search)
  counts = if options.steps { steps.count(search) } else { none }
  if started is some(start) { Log.line("the search took {Clock.monotonic() - start}") }

  io.with_stdout(print => {
    _ = report.write(found, counts, index => bundles.invent(index), options.view(), print)
  })
}

fn run() {
  // The command that was read is the one that's carried out.
  claim before find(words, options) {
    any command_line.read returned command { command == :find(words, options) }
  }

  claim before drawings.card(index, moth) {
    moth == species.invent(index)
      and any command_line.read returned command { command == :card(index + 1) }
  }

  claim every command_line.read returned command { (command is :find(_, _)) == (find called) }

  command = command_line.read() catch e {
    if e.reason is not :help { fail e }
    io.with_stdout(print => for line in e.help { print("{line.unquoted()}\n") })
    return
  }

  match command {
    :find(words, options) => find(words, options)
    :card(number) => {
      io.with_stdout(print => print(drawings.card(number - 1, species.invent(number - 1))))
    }
    :traits => io.with_stdout(print => print(drawings.code_book()))
  }
}

// Says what's wrong, and returns the exit code.
fn refuse(mistake: Mistake) -> u8 {
  match mistake {
    :unknown_trait(name) => io.report(2, "moths: {name} isn't a trait (see moths traits)")
    :empty_part(word) =>
      io.report(2, "moths: {word} has an empty part (put a trait on each side of every /)")
    :mixed_features(word) =>
      io.report(2, "moths: {word} mixes traits of different features (see moths traits)")
    :too_many =>
      io.report(2, "moths: a search can't have more than {max_count} different observations")
  }
}

fn main() -> u8 {
  claim never panics

  // Output has one way out, which notices if any is lost, and then the exit code says so.
  claim never uses Stdout except [io.with_stdout]
  claim (result == 3) == (io.with_stdout failed)

  // Words that are refused count as a wrong command line.
  claim if observations.parse failed or observations.parse_word failed { result == 2 }

  run() catch e {
    return match e {
      cli.Error(mistake) => io.report(2, "moths: {mistake} (see --help)")
      Mistake(mistake) => refuse(mistake)
      io.Error(reason) => io.report(3, "moths: the output is incomplete: {reason}")
    }
  }

  0
}
