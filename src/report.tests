import ./collection { Collection }
import ./helpers { bundled }
import ./observations { Observation }
import ./names

// Summer notches holes 20, 25, 35 and 59, and so do the stray's other traits.
const stray = Moth {
  traits: [:clouded, :orange, :tiny, :threadlike, :autumn, :day, :orchard, :elm],
}

const summer_moth = Moth { traits: [:plain, :red, :tiny, :combed, :summer, :day, :moor, :oak] }
const winter_moth = Moth { traits: [:plain, :red, :tiny, :combed, :winter, :day, :moor, :oak] }

fn searched(
  moths: List<Moth>,
  observed: [Observation],
  view: View = :page(1),
  shows_steps: Bool = false,
  ruled_out: [Trait] = [],
) -> Text {
  var output = List<u8>()
  collection = Collection(moths)
  search = Search { collection, observed, ruled_out }
  found = piles.identify(search)
  counts = if shows_steps { steps.count(search) } else { none }
  _ = write(found, counts, index => bundled(moths[index]), view, bytes => output.extend(bytes))
  output.utf8_lossy()
}

test "a search draws the needles, lists both piles and explains each needle of a false drop" {
  expected = """
    hole        1       9       17      25      33      41      49      57
    summer      ...................|....|.........|.......................|.....
    tiny        .....|..........|.........................|..........|..........
    needles     .....|..........|..|....|.........|.......|..........|....|.....

    8 needles went through 3 cards, and 2 fell out.

    TRUE MATCHES: 1

    #3 {names.of_species(2)}
      plain red tiny combed summer day moor oak

    FALSE DROPS: 1

    #1 Nyctophora altifascia
      clouded orange tiny threadlike autumn day orchard elm
      summer: NO, it has autumn instead, but
        hole 20 was cut by autumn
        hole 25 was cut by orange
        hole 35 was cut by orange and orchard
        hole 59 was cut by elm
      tiny: yes, which cut holes 6 17 43 54
    """

  expect searched([stray, winter_moth, summer_moth], [[:summer], [:tiny]]) == "{expected}\n"
}

test "a search that no moth could match says so" {
  warning = "No moth has more than one season, so none can be a true match.\n"
  expect searched([stray], [[:summer], [:autumn]]).contains(warning)
  expect not searched([stray], [[:summer], [:tiny]]).contains("No moth")
}

test "the drawing has a row for each trait of each observation, and counts every hole once" {
  expected = """
    hole        1       9       17      25      33      41      49      57
    gray        ...........||.............|...........|.........................
    /brown      .|.....|.............................|......|...................
    brown       .|.....|.............................|......|...................
    /black      .................................|........|..............|....|.
    needles     .|.....|...||.............|......|...||...|.|............|....|.

    12 needles went through 1 cards, and 0 fell out.

    TRUE MATCHES: 0
    """

  expect searched([stray], [[:gray, :brown], [:brown, :black]]).starts_with(expected)
}

test "the steps come after the warnings, go on once the pile is empty, and change nothing else" {
  moths: List<Moth> = [stray, winter_moth, summer_moth]
  observed: List<Observation> = [[:winter, :summer], [:summer], [:spring], [:tiny]]
  expected = """
    so none can be a true match.

    STEPS
      1. winter/summer: 3 went in, 3 fell (2 true, 1 false)
      2. summer: 3 went in, 2 fell (1 true, 1 false)
      3. spring: 2 went in, 0 fell (0 true, 0 false)
      4. tiny: 0 went in, 0 fell (0 true, 0 false)
    """

  (before, some(after)) = searched(moths, observed).cut_text("so none can be a true match.")
    else panic("there's a warning")
  expect searched(moths, observed, shows_steps: true) == "{before}{expected}{after}"
}

test "what was put aside comes after the steps, which still count it, and isn't listed" {
  moths: List<Moth> = [stray, winter_moth, summer_moth]
  expected = """
    8 needles went through 3 cards, and 3 fell out.

    STEPS
      1. winter/summer: 3 went in, 3 fell (2 true, 1 false)

    Not winter/autumn: 2 put aside, 1 left.

    TRUE MATCHES: 1

    #3 {names.of_species(2)}
      plain red tiny combed summer day moor oak

    FALSE DROPS: 0
    """

  text = searched(moths, [[:winter, :summer]], shows_steps: true, ruled_out: [:winter, :autumn])
  expect text.ends_with("{expected}\n")
}

test "ruling out a trait that no fallen moth has adds its line, and changes nothing else" {
  moths: List<Moth> = [stray, winter_moth, summer_moth]
  line = "\nNot winter: 0 put aside, 2 left.\n"
  expect searched(moths, [[:summer]], ruled_out: [:winter])
    == searched(moths, [[:summer]]).replace("\nTRUE", "{line}\nTRUE")
}

// Seven true matches, and then eleven false drops. Returns the lines that say what's shown.
fn outline(view: View) -> List<Text> {
  text = searched(List.filled(7, summer_moth) + List.filled(11, stray), [[:summer]], view)
  text.lines().filter_map(line => {
    if line.starts_with("#") { return "{line.cut(' ').0}" }
    if line.contains("MATCHES") or line.contains("DROPS") or line.starts_with("Page") {
      "{line}"
    } else {
      none
    }
  })
}

test "both piles are paged together, until the longer one runs out" {
  expect outline(:page(2)) == [
    "TRUE MATCHES: 7 (showing 6 to 7)",
    "#6",
    "#7",
    "FALSE DROPS: 11 (showing 6 to 10)",
    "#13",
    "#14",
    "#15",
    "#16",
    "#17",
    "Page 2 of 3. For more, use --page 3 or --all.",
  ]
  expect outline(:page(3))
    == ["TRUE MATCHES: 7 (the last is on page 2)", "FALSE DROPS: 11 (showing 11 to 11)", "#18"]
  expect outline(:page(4))
    == ["TRUE MATCHES: 7 (the last is on page 2)", "FALSE DROPS: 11 (the last is on page 3)"]
}

test "everything can be shown at once" {
  cards = List.filled_by(18, index => "#{index + 1}")
  expect outline(:everything) == ["TRUE MATCHES: 7"] + cards[..7] + ["FALSE DROPS: 11"] + cards[7..]
}
