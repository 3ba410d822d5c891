// Reads the command line, which is one of these:
//   moths find TRAIT[/TRAIT...]... [--not TRAIT[/TRAIT...]] [--page N | --all] [--steps] [--time]
//   moths card NUMBER
//   moths traits
import cli
import ./paging { PageNumber, View }
import ./species
import ./traits { Trait }

// Identifies moths by pushing needles through a million edge-notched cards.
// Try: moths find spotted gray/brown dusk/night oak --steps
// Or:  moths find eyed green --not oak
// For --not, --page, --all, --steps and --time, see moths find --help.
data Options { command: Command }

Options is cli.Cli { command as "COMMAND" }

pub type Command =
  // list the cards that fall for observations like oak or gray/brown, and explain the wrong ones
  | find(observations: Words, Find)
  | card(number: CardNumber)  // draw one card, and the notches of each of its traits
  | traits                    // list the traits, and the holes that each one notches

pub data Find {
  // put aside the moths that have this trait, or any of several like oak/birch
  not_word: Text? = none,
  page: PageNumber? = none,  // show page N of each pile, at five cards a page
  all: Bool = false,         // show every card that fell
  steps: Bool = false,       // show what each observation did to the pile
  time: Bool = false,        // say how long the search took, on standard error
} where page is none or not all, "--page and --all can't be used together"

Find is cli.Cli { not_word as "--not TRAIT", page as "--page N" }

// Each option of Find that takes a value has to be here too. A test compares this with the help.
const options_with_values: List<Text> = ["--not", "--page"]

pub fn Find.view(self) -> View {
  if @all { :everything } else { :page(@page else 1) }
}

pub type Words = List<Text> where it.size > 0
pub type CardNumber = Int where 1 <= it <= species.count

// Fails for a mistake, or if the command line asks for help.
pub fn read() -> Command {
  typed = Env.args()
  words = typed.map(word => word[..])
  if usual_command(words) is some(usual) { return usual }

  command = cli.parse<Options>("moths", words).command
  check_what_follows_not(arguments_in(words))
  command
}

// Reads the command lines that visitors usually type, and leaves the rest to cli, along with every
// mistake. Setting cli up takes about a twentieth of a search's time.
fn usual_command(words: [Str]) -> Command? {
  match words {
    ["card", number] => :card(try CardNumber.of(try number.parse_digits(10)))
    ["find", ..] => {
      end = words.find_where(word => word.starts_with("-")) else words.size
      if not words[1..end].all(word => Trait.from_name(word) is not none) { return none }
      :find(try Words.of(words[1..end].map(word => "{word}")), try usual_options(words[end..]))
    }
    else => none
  }
}

fn usual_options(words: [Str]) -> Find? {
  match words {
    [] => Find {}
    ["--all"] => Find { all: true }
    ["--page", number] => Find { page: try PageNumber.of(try number.parse_digits(10)) }
    else => none
  }
}

type Argument = option(name: Str) | operand(word: Str)

// Lists the options and operands in the order typed, which cli doesn't keep. It has accepted these
// words, and no option but -h has one dash, so a word such as -3 isn't an option.
fn arguments_in(words: [Str]) -> List<Argument> {
  var arguments = List<Argument>(), is_value = false, have_options_ended = false
  for word in words {
    if is_value {
      is_value = false
    } else if have_options_ended or not word.starts_with("--") {
      arguments.push(:operand(word))
    } else if word == "--" {
      have_options_ended = true
    } else {
      arguments.push(:option(word.cut('=').0))
      is_value = options_with_values.has(word)
    }
  }

  arguments
}

// Refuses two things that cli lets by. It keeps only the last of two --not options, and it gathers
// observations from anywhere, so it takes the birch of `--not oak birch` for one.
fn check_what_follows_not(arguments: [Argument]) {
  position = arguments.find(:option("--not")) else return
  later = arguments[position + 1..]
  if later.has(:option("--not")) {
    fail cli.invalid("moths", "--not was given twice, but it can take traits joined by /")
  }

  for argument in later {
    if argument is :operand(word) {
      advice: LogLine = "Traits can be joined by /, and observations go before --not"
      fail cli.invalid("moths", "--not takes one word, but {word} follows that word. {advice}")
    }
  }
}
