// moths traits
import cli
import io
import ./report

// Identifies moths by pushing needles through a million edge-notched cards.
data Options { command: Command }

type Command =
  | traits  // list the traits, and the holes that each one notches

Options is cli.Cli { command as "COMMAND" }

fn run(command: Command) {
  match command {
    :traits => io.with_stdout(print => print(report.code_book()))
  }
}

fn main() -> u8 {
  options = cli.read<Options>("moths") catch e { return cli.report(e) }
  run(options.command) catch e { return io.report(3, "moths: the output is incomplete: {e}") }

  0
}
