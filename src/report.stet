// Prints a search's report quickly. plain_report.stet says what it has to print.
import ./bundles { Bundles, moth_of }
import ./captions
import ./listing
import ./observations
import ./paging { View }
import ./piles { Piles }
import ./plain
import ./plain_report
import ./search { Kind, Search }
import ./species { Moth }
import ./spool { Spool }
import ./steps { Step, are_steps }
import ./traits { Trait }

// Linux fills a file about a third faster when each write is a large power of two.
const chunk_size = 256 << 10

// How many of a pile's cards are looked up at once.
const batch_size = 2048

// Whether `moth_at` gives the moths that the cards were punched from.
pub spec fn describes(moth_at: pure fn(species.Index) -> Bundles, moths: [Moth]) -> Bool {
  moths.size <= species.count and every index, moth in moths { moth_of(moth_at(index)) == moth }
}

// Passes the result of a search to `print` a chunk at a time, since a pile can be long. It returns
// the record of all that it passed.
pub simd fn write<E>(
  piles: Piles,
  steps: List<Step>?,
  moth_at: pure fn(species.Index) -> Bundles,
  view: View,
  print: fn([u8]) fails E,
) -> ProofOnly<List<u8>> {
  spec moths = piles.search.collection.moths
  proved require describes(moth_at, moths), piles.are_right()
  proved require if steps is some(counts) { are_steps(counts, moths, piles.search.observed) }
  claim never panics
  claim if succeeds {
    result == plain_report.text(
      moths,
      piles.search.observed,
      piles.search.ruled_out,
      steps is not none,
      view,
    )
  }

  Search { collection, observed, ruled_out } = piles.search
  explained = observations.named_traits(observed)
  var output = Spool(chunk_size)
  if view is :everything { output.expect_chunks(listing.entry_room(explained)) }
  left_count = piles.size(:matches) + piles.size(:false_drops)
  output.add(
    captions.summary(collection.deck.size, observed, piles.size(:put_aside) + left_count),
    print,
  )
  if steps is some(counts) { output.add(step_lines(piles.search, counts), print) }
  if not ruled_out.is_empty() {
    output.add(ruled_out_line(ruled_out, piles.size(:put_aside), left_count), print)
  }

  add_pile(edit output, "TRUE MATCHES", piles, :matches, [], moth_at, view, print)
  add_pile(edit output, "FALSE DROPS", piles, :false_drops, explained, moth_at, view, print)
  output.add(captions.footer(max(piles.size(:matches), piles.size(:false_drops)), view), print)
  output.finish(print)
}

// Each card's entry accounts for the needles of the traits in `explained`.
inline fn add_pile<E>(
  edit output: Spool,
  title: Str,
  piles: Piles,
  kind: Kind,
  explained: [Trait],
  moth_at: pure fn(species.Index) -> Bundles,
  view: View,
  print: fn([u8]) fails E,
) {
  spec moths = piles.search.collection.moths
  spec pile = piles.all(kind)
  proved require describes(moth_at, moths), pile.size <= species.count
  proved require explained.size <= Trait.all.size
  proved require every card in pile { 0 <= card < moths.size }
  claim never panics
  claim if succeeds {
    output.text() == (old output).text() + plain_report.pile(title, moths, pile, explained, view)
  }

  size = piles.size(kind)
  output.add("\n{title}: {size.with_commas()}{captions.part_shown(size, view)}\n", print)
  spec before = output.text()
  (start, end) = view.span(size)
  var first = start
  while first < end {
    invariant start <= first <= end
    invariant output.text() == before + plain_report.entries(moths, pile[start..first], explained)
    decreases end - first

    cards = piles.cards(kind, first, min(first + batch_size, end))
    for done, card in cards {
      invariant output.text()
        == before + plain_report.entries(moths, pile[start..first + done], explained)

      add_entry(edit output, card, moth_at(card), explained, print)
    }

    first += cards.size
  }
}

inline fn add_entry<E>(
  edit output: Spool,
  index: species.Index,
  moth: Bundles,
  explained: [Trait],
  print: fn([u8]) fails E,
) {
  proved require explained.size <= Trait.all.size
  claim never panics
  claim if succeeds {
    output.text() == (old output).text() + listing.entry(index, moth_of(moth), explained)
  }

  output.add_with(
    listing.entry_room(explained),
    (edit room) => listing.write_entry(edit room, index, moth, explained),
    print,
  )
}

// Says what each observation did to the pile.
fn step_lines(search: Search, steps: [Step]) -> Text {
  spec moths = search.collection.moths
  proved require are_steps(steps, moths, search.observed)
  claim never panics
  claim result.bytes == plain_report.steps(moths, search.observed)

  observed = search.observed
  var text = "\nSTEPS\n", went_in = search.collection.deck.size
  proof plain.piles_fit_the_deck(moths, observed[..0])
  for done, step in steps {
    invariant went_in == plain.fallen_count(moths, observed[..done])
    invariant text.bytes
      == "\nSTEPS\n".bytes
        + range_list(0, done).flat_map(earlier => plain_report.step(moths, observed, earlier))

    proof plain.piles_fit_the_deck(moths, observed[..done + 1])
    text.add(step_line(done + 1, observed[done], went_in, step))
    went_in = step.matches + step.false_drops
  }

  text
}

fn step_line(number: Int, observation: [Trait], went_in: Int, step: Step) -> Text {
  claim result.bytes
    == plain_report.step_text(number, observation, went_in, step.matches, step.false_drops)

  word = observation.map(trait => trait.name).join("/")
  fell = step.matches + step.false_drops
  "  {number}. {word}: {went_in.with_commas()} went in, {fell.with_commas()} fell "
    + "({step.matches.with_commas()} true, {step.false_drops.with_commas()} false)\n"
}

fn ruled_out_line(ruled_out: [Trait], put_aside: Int, left: Int) -> Text {
  claim result.bytes == plain_report.ruled_out_text(ruled_out, put_aside, left)

  word = ruled_out.map(trait => trait.name).join("/")
  "\nNot {word}: {put_aside.with_commas()} put aside, {left.with_commas()} left.\n"
}
