// These tests run the real main on a simulated machine.
import server/scenarios { CommandResult, run_command }
import ./helpers { food_pairs }

fn with_tool(scene: fn()) { scenarios.run(main, autostart: false, scene) }

test "traits prints the code book" with scenarios {
  with_tool(() => {
    expect run_command("traits") == CommandResult { stdout: drawings.code_book() }
  })
}

test "a run needs a command" with scenarios {
  with_tool(() => {
    expect run_command("").exit_code == 2
    expect run_command("--help").stdout.contains("usage")
  })
}

test "the help gives examples, points to find's own help, and lists the commands" with scenarios {
  expected = """
    usage: moths COMMAND
    Identifies moths by pushing needles through a million edge-notched cards.
    Try: moths find spotted gray/brown dusk/night oak --steps
    Or:  moths find eyed green --not oak
    For --not, --page, --all, --steps and --time, see moths find --help.
      find OBSERVATIONS...  list the cards that fall for observations like oak or gray/brown, and explain the wrong ones
      card NUMBER           draw one card, and the notches of each of its traits
      traits                list the traits, and the holes that each one notches
      -h, --help
    """

  with_tool(() => {
    expect run_command("--help") == CommandResult { stdout: "{expected}\n" }
  })
}

// Returns the first word of each indented line, which is a command or an option.
fn entries(help: Str) -> List<Str> {
  help.lines().filter(line => line.starts_with("  ")).filter_map(line => line.words().first())
}

// A refusal only says "see --help", whichever command's option was wrong.
test "the help names every command's options, and says where they're explained" with scenarios {
  with_tool(() => {
    help = run_command("--help").stdout
    commands = entries(help).filter(entry => not entry.starts_with("-"))
    expect commands.has("find")
    for command in commands {
      own_help = run_command("{command} --help").stdout
      for option in entries(own_help).filter(entry => entry.starts_with("--")) {
        pointer = help.lines().first_where(line => line.contains("see moths {command} --help"))
        expect pointer is some(line) and line.split_in(ascii_set(" ,")).has(option)
      }
    }
  })
}

test "a command's help lists its options" with scenarios {
  expected = """
    usage: moths find [options] OBSERVATIONS...
    list the cards that fall for observations like oak or gray/brown, and explain the wrong ones
      --not TRAIT  put aside the moths that have this trait, or any of several like oak/birch
      --page N     show page N of each pile, at five cards a page (at least 1)
      --all        show every card that fell
      --steps      show what each observation did to the pile
      --time       say how long the search took, on standard error
      -h, --help
    """

  with_tool(() => {
    expect run_command("find --help") == CommandResult { stdout: "{expected}\n" }
  })
}

test "card draws each trait's notches, and all of them together" with scenarios {
  expected = """
    #1 Nyctophora altifascia

    hole        1       9       17      25      33      41      49      57
    checkered   .......V.......V...........................V..V.................
    blue        ......V..V...................V............V.....................
    tiny        .....V..........V.........................V..........V..........
    clubbed     .............................V..............VV......V...........
    winter      ......V.....V.........V.............................V...........
    dusk        .V......................V....................V.V................
    farmland    .....V.......V.............V...........V........................
    dock        V.................V.......V.............................V.......
    the card    VVoooVVVoVooVVoVVoVoooVoVoVVoVoooooooooVooVVVVVVooooVVooVooooooo

    V is a notch, which lets go of a needle. o is an uncut hole, which hangs on to it.
    """

  with_tool(() => {
    expect run_command("card 1") == CommandResult { stdout: "{expected}\n" }
  })
}

test "cards are numbered from one to a million" with scenarios {
  refusal = "moths: NUMBER must be 1 to 1000000 (see --help)\n"
  with_tool(() => {
    expect run_command("card 1000000").stdout.starts_with("#1000000 Acrobia acuticauda\n")
    expect run_command("card 0") == CommandResult { exit_code: 2, stderr: refusal }
    expect run_command("card 1000001") == CommandResult { exit_code: 2, stderr: refusal }
  })
}

test "find refuses a word that isn't a trait, and needs at least one" with scenarios {
  refusal = "moths: purple isn't a trait (see moths traits)\n"
  with_tool(() => {
    expect run_command("find oak purple") == CommandResult { exit_code: 2, stderr: refusal }
    expect run_command("find").exit_code == 2
  })
}

test "find says what's wrong with an observation, or with the word after --not" with scenarios {
  (words, reason) = each(
    ("eyed gray/mauve", "mauve isn't a trait (see moths traits)"),
    ("gray/", "gray/ has an empty part (put a trait on each side of every /)"),
    ("gray/oak", "gray/oak mixes traits of different features (see moths traits)"),
    (food_pairs()[..101].join(" "), "a search can't have more than 100 different observations"),
    // The word after --not is refused like an observation, but after them.
    ("eyed --not mauve", "mauve isn't a trait (see moths traits)"),
    ("eyed --not oak/", "oak/ has an empty part (put a trait on each side of every /)"),
    ("eyed --not gray/oak", "gray/oak mixes traits of different features (see moths traits)"),
    ("eyed purple --not mauve", "purple isn't a trait (see moths traits)"),
    (
      "{food_pairs()[..101].join(" ")} --not mauve",
      "a search can't have more than 100 different observations",
    ),
  )

  with_tool(() => {
    expect run_command("find {words}")
      == CommandResult { exit_code: 2, stderr: "moths: {reason}\n" }
  })
}

test "a second --not is refused, however it's written" with scenarios {
  words = each("--not oak --not tiny", "--not oak --all --not oak", "--not=oak --not=tiny")
  refusal = "moths: --not was given twice, but it can take traits joined by / (see --help)\n"
  with_tool(() => {
    expect run_command("find eyed {words}") == CommandResult { exit_code: 2, stderr: refusal }
  })
}

fn refusal_after_not(word: Str) -> CommandResult {
  advice = "Traits can be joined by /, and observations go before --not (see --help)"
  CommandResult {
    exit_code: 2,
    stderr: "moths: --not takes one word, but {word} follows that word. {advice}\n",
  }
}

test "the first observation after --not is refused, before any word is read" with scenarios {
  (words, first) = each(
    ("eyed green --not oak birch", "birch"),
    ("eyed --not oak gray", "gray"),
    ("--not oak eyed green", "eyed"),
    ("--not=oak eyed green", "eyed"),
    ("mauve --not oak --page 2 -- willow", "willow"),
    ("--not mauve eyed purple", "eyed"),
    ("--not mauve {food_pairs()[..101].join(" ")}", food_pairs()[0]),
  )

  with_tool(() => {
    expect run_command("find {words}") == refusal_after_not(first)
  })
}

test "help and wrong options come before the refusal of an observation after --not" with scenarios {
  option = each("--help", "-h", "--not tiny", "--page 0", "--page", "--page 2 --all", "--nope")
  with_tool(() => {
    expect run_command("find eyed --not oak birch {option}")
      == run_command("find eyed birch --not oak {option}")
  })
}

test "after --, even --not is an observation" with scenarios {
  refusal = "moths: --not isn't a trait (see moths traits)\n"
  with_tool(() => {
    expect run_command("find eyed -- --not oak --not birch")
      == CommandResult { exit_code: 2, stderr: refusal }
  })
}

test "--not needs a word that isn't empty, and an observation beside it" with scenarios {
  words = each("eyed --not", "eyed --not=", "eyed --not --all", "--not oak")
  with_tool(() => { expect run_command("find {words}").exit_code == 2 })
}

test "find refuses page 0, and a page together with --all" with scenarios {
  refusal = "moths: --page and --all can't be used together (see --help)\n"
  with_tool(() => {
    expect run_command("find oak --page 0").exit_code == 2
    expect run_command("find oak --page 2 --all") == CommandResult { exit_code: 2, stderr: refusal }
    expect run_command("find eyed --not oak birch --page 2 --all")
      == CommandResult { exit_code: 2, stderr: refusal }
  })
}
