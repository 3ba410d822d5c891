// moths find TRAIT[/TRAIT...]... [--not TRAIT[/TRAIT...]] [--page N | --all] [--steps] [--time]
// moths card NUMBER
// moths traits
import cli
import io
import ./bundles
import ./collection { Collection }
import ./observations { Mistake, max_count }
import ./paging { PageNumber, View }
import ./report
import ./species
import ./traits { Trait }

// Identifies moths by pushing needles through a million edge-notched cards.
// Try: moths find spotted gray/brown dusk/night oak --steps
// Or:  moths find eyed green --not oak
// For --not, --page, --all, --steps and --time, see moths find --help.
data Options { command: Command }

type Command =
  // list the cards that fall for observations like oak or gray/brown, and explain the wrong ones
  | find(observations: Words, Find)
  | card(number: CardNumber)  // draw one card, and the notches of each of its traits
  | traits                    // list the traits, and the holes that each one notches

data Find {
  // put aside the moths that have this trait, or any of several like oak/birch
  not_word: Text?,
  page: PageNumber?,  // show page N of each pile, at five cards a page
  all: Bool,          // show every card that fell
  steps: Bool,        // show what each observation did to the pile
  time: Bool,         // say how long the search took, on standard error
} where page is none or not all, "--page and --all can't be used together"

type Words = List<Text> where it.size > 0
type CardNumber = Int where 1 <= it <= species.count

Options is cli.Cli { command as "COMMAND" }
Find is cli.Cli { not_word as "--not TRAIT", page as "--page N" }

// Reads the command lines that visitors usually type, and leaves the rest to cli, along with every
// mistake. Setting cli up takes about a twentieth of a search's time.
fn usual_command(words: [Str]) -> Command? {
  match words {
    ["card", number] => :card(try CardNumber.of(try number.parse_digits(10)))
    ["find", ..] => {
      end = words.find_where(word => word.starts_with("-")) else words.size
      if not words[1..end].all(word => Trait.from_name(word) is not none) { return none }
      :find(try Words.of(words[1..end].map(word => "{word}")), try usual_options(words[end..]))
    }
    else => none
  }
}

fn usual_options(words: [Str]) -> Find? {
  match words {
    [] => Find { not_word: none, page: none, all: false, steps: false, time: false }
    ["--all"] => Find { not_word: none, page: none, all: true, steps: false, time: false }
    ["--page", number] => Find {
      not_word: none,
      page: try PageNumber.of(try number.parse_digits(10)),
      all: false,
      steps: false,
      time: false,
    }
    else => none
  }
}

// Fails for a mistake, or if the command line asks for help.
fn read_command() -> Command {
  arguments = Env.args()
  words = arguments.map(argument => argument[..])
  command = usual_command(words) else cli.parse<Options>("moths", words).command
  if repeats_not(words) {
    fail cli.invalid("moths", "--not was given twice, but it can take traits joined by /")
  }

  if observation_after_not(words) is some(word) {
    advice: LogLine = "Traits can be joined by /, and observations go before --not"
    fail cli.invalid("moths", "--not takes one word, but {word} follows that word. {advice}")
  }

  command
}

// cli keeps the last value of a repeated option, so the first --not would be dropped unnoticed.
fn repeats_not(words: [Str]) -> Bool {
  options_end = words.find_where(word => word == "--") else words.size
  words[..options_end].count(word => is_not_option(word)) > 1
}

fn is_not_option(word: Str) -> Bool { word == "--not" or word.starts_with("--not=") }

// cli gathers observations from anywhere, so it takes the birch of `--not oak birch` for one.
// These words have been accepted, so each is an option, an option's value or an operand.
fn observation_after_not(words: [Str]) -> Str? {
  var has_seen_not = false, is_value = false
  for at, word in words {
    if word == "--" {
      return if has_seen_not { words.get(at + 1) } else { none }
    }

    if has_seen_not and not is_value and not word.starts_with("--") { return word }
    if is_not_option(word) { has_seen_not = true }
    is_value = word == "--not" or word == "--page"
  }

  none
}

fn Find.view(self) -> View {
  if @all { :everything } else { :page(@page else 1) }
}

// A proof knows a constant this large only by its type, so this one says whose cards it has.
type Exhibit { collection: Collection }
  claim @collection.moths.size == species.count
  claim every index, moth in @collection.moths { moth == species.invent(index) }

fn Exhibit.new() -> Exhibit {
  Exhibit { collection: Collection(species.invent_first(species.count)) }
}

// The cards are punched when the program is built, so a run only has to read them.
const exhibit = Exhibit()

fn find(words: [Text], options: Find) {
  // What's reported is a search of all the species, for just the observations that were made.
  claim before report.search(
    collection: searched,
    observed: reported,
    ruled_out: excluded,
    steps: counted,
    view: view,
  ) {
    searched.moths.size == species.count
      and (counted is not none) == options.steps
      and (view is :everything) == options.all
      and (options.all or view == :page(options.page else 1))
      and reported == observations.plain_parse(words)
      and if options.not_word is some(word) {
        excluded == observations.traits_in(word) and excluded.size > 0
      } else {
        excluded.size == 0
      }
  }

  claim if succeeds { report.search returned _ }
  claim report.search.calls.size <= 1

  // The words are refused just when one isn't an observation, or too many are different.
  claim (fails Mistake(_))
    == not (observations.is_allowed(words)
      and if options.not_word is some(word) { observations.is_observation(word) } else { true })

  observed = observations.parse(words)
  ruled_out = if options.not_word is some(word) { observations.parse_word(word) } else { [] }

  started = if options.time { Clock.monotonic() } else { none }
  piles = exhibit.collection.identify(observed, ruled_out)
  steps = if options.steps { exhibit.collection.steps(observed) } else { none }
  if started is some(start) { Log.line("the search took {Clock.monotonic() - start}") }

  io.with_stdout(print => {
    _ = report.search(
      exhibit.collection,
      index => bundles.invent(index),
      observed,
      ruled_out,
      piles,
      steps,
      options.view(),
      print,
    )
  })
}

fn run() {
  // The command that was read is the one that's carried out.
  claim before find(words, options) {
    any read_command returned command { command == :find(words, options) }
  }

  claim before report.card(index, moth) {
    moth == species.invent(index)
      and any read_command returned command { command == :card(index + 1) }
  }

  claim every read_command returned command { (command is :find(_, _)) == (find called) }

  command = read_command() catch e {
    if e.reason is not :help { fail e }
    io.with_stdout(print => for line in e.help { print("{line.unquoted()}\n") })
    return
  }

  match command {
    :find(words, options) => find(words, options)
    :card(number) => {
      io.with_stdout(print => print(report.card(number - 1, species.invent(number - 1))))
    }
    :traits => io.with_stdout(print => print(report.code_book()))
  }
}

// Says what's wrong, and returns the exit code.
fn refuse(mistake: Mistake) -> u8 {
  match mistake {
    :unknown_trait(name) => io.report(2, "moths: {name} isn't a trait (see moths traits)")
    :empty_part(word) =>
      io.report(2, "moths: {word} has an empty part (put a trait on each side of every /)")
    :mixed_features(word) =>
      io.report(2, "moths: {word} mixes traits of different features (see moths traits)")
    :too_many =>
      io.report(2, "moths: a search can't have more than {max_count} different observations")
  }
}

fn main() -> u8 {
  claim never panics

  // Output has one way out, which notices if any is lost, and then the exit code says so.
  claim never uses Stdout except [io.with_stdout]
  claim (result == 3) == (io.with_stdout failed)

  // Words that are refused count as a wrong command line.
  claim if observations.parse failed or observations.parse_word failed { result == 2 }

  run() catch e {
    return match e {
      cli.Error(mistake) => io.report(2, "moths: {mistake} (see --help)")
      Mistake(mistake) => refuse(mistake)
      io.Error(reason) => io.report(3, "moths: the output is incomplete: {reason}")
    }
  }

  0
}
