import system { FakeEnv }

// Returns how the help for find writes each option, such as "--page N".
fn options_in_help() -> List<Text> {
  _ = cli.parse<Options>("moths", ["find", "--help"]) catch e {
    return e.help
      .map(line => "{line.unquoted().trim().cut_text("  ").0}")
      .filter(entry => entry.starts_with("-"))
  }

  panic("--help stops the parsing")
}

test "arguments_in knows which options take a value, and that only -h has one dash" {
  options = options_in_help().filter(option => option != "-h, --help")
  expect options.all(option => option.starts_with("--"))
  expect options.filter(option => option.has(' ')).map(option => "{option.cut(' ').0}")
    == options_with_values
}

test "the usual command lines don't need cli" {
  line = each("card 57859", "find oak", "find oak night --all", "find oak night --page 12")
  words = line.words().list()
  expect usual_command(words) == cli.parse<Options>("moths", words).command
}

test "a command line that's read without cli means the same to cli" {
  numbers = "0 1 007 +2 -3 1000001 9223372036854775807 9223372036854775808".words().list()
  choices = numbers
    + "oak|Oak|oak/elm|purple||-|--|--not|--all|--page|--steps|--time|--help".split('|').list()
  command = each("find", "card", "traits")
  for first in choices {
    for second in choices {
      for third in choices {
        words = [command, first, second, third]
        for size in 0..=words.size {
          if usual_command(words[..size]) is some(usual) {
            expect usual == cli.parse<Options>("moths", words[..size]).command
          }
        }
      }
    }
  }
}

// Some of these could be taken for a page number, an option or a command.
table Word | text: Str {
  eyed     | "eyed"
  oak      | "oak"
  choice   | "Gray/brown"
  unknown  | "mauve"
  number   | "2"
  negative | "-3"
  dash     | "-"
  empty    | ""
  help     | "help"
}

// What may be typed on either side of --not.
type Piece = observation(Word) | page(number: PageNumber, is_joined: Bool) | all | steps | time

// A command line, and what its author meant by it.
type Line { words: List<Text>, observed: List<Text> = [], options: Find }

fn Line.observe(edit self, word: Str) {
  @words.push(word)
  @observed.push(word)
}

fn Line.add_option(edit self, name: Str, value: Str, is_joined: Bool) {
  @words.append(if is_joined { ["{name}={value}"] } else { ["{name}", "{value}"] })
}

// It leaves out whichever of --page and --all comes second, since they can't be used together.
fn Line.add(edit self, piece: Piece) {
  match piece {
    :observation(word) => @observe(word.text)
    :page(number, is_joined) => if not @options.all {
      @add_option("--page", "{number}", is_joined)
      @options.page = number
    }
    :all => if @options.page is none {
      @words.push("--all")
      @options.all = true
    }
    :steps => {
      @words.push("--steps")
      @options.steps = true
    }
    :time => {
      @words.push("--time")
      @options.time = true
    }
  }
}

// find is proved to search for just the observations that `read` returns.
test "a search is for what came before --not, and any later observation is refused" (
  before: List<Piece>,
  ruled_out: Word,
  after: List<Piece>,
  last: Word,
) {
  is_joined = each(false, true)
  ending = each(0..5)
  options = Find { not_word: ruled_out.text }
  var line = Line { words: ["find"], options }
  for piece in before { line.add(piece) }
  in_time = line.observed.size
  line.add_option("--not", ruled_out.text, is_joined)
  for piece in after { line.add(piece) }

  // After --, even an option's name is an observation.
  if ending > 0 { line.words.push("--") }
  if ending > 1 { line.observe([last.text, "--page", "--not"][ending - 2]) }

  with Env = FakeEnv { arguments: line.words, trusts_arguments: true } {
    command = read() catch e {
      if line.observed.is_empty() {
        expect e.reason is :too_few
      } else {
        expect line.observed.size > in_time
        refusal: LogLine = "--not takes one word, but {line.observed[in_time]} follows"
        expect e.text().unquoted().starts_with(refusal.unquoted())
      }

      return
    }

    expect line.observed[in_time..] == []
    expect command == :find(line.observed, line.options)
  }
}
