// moths card NUMBER
// moths traits
import cli
import io
import ./report
import ./species

// Identifies moths by pushing needles through a million edge-notched cards.
data Options { command: Command }

type Command =
  | card(number: CardNumber)  // draw one card, and the notches of each of its traits
  | traits                    // list the traits, and the holes that each one notches

type CardNumber = Int where 1 <= it <= species.count

Options is cli.Cli { command as "COMMAND" }

fn run(command: Command) {
  io.with_stdout(print => match command {
    :card(number) => print(report.card(number - 1, species.invent(number - 1)))
    :traits => print(report.code_book())
  })
}

fn main() -> u8 {
  options = cli.read<Options>("moths") catch e { return cli.report(e) }
  run(options.command) catch e { return io.report(3, "moths: the output is incomplete: {e}") }

  0
}
