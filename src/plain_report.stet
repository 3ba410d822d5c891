// What a search has to print, going by a plain check of the moths. Nothing here runs. Parts of it
// look like copies of report.stet, and have to stay apart from it, so one slip can't change both.
import ./captions
import ./listing
import ./observations { Observation }
import ./paging { View }
import ./plain
import ./species { Moth }
import ./traits { Trait }

// The whole report.
pub spec fn text(
  moths: [Moth],
  observed: [Observation],
  ruled_out: [Trait],
  shows_steps: Bool,
  view: View,
) -> [u8] {
  require moths.size <= species.count

  matches = plain.left(moths, plain.matches(moths, observed), ruled_out)
  false_drops = plain.left(moths, plain.false_drops(moths, observed), ruled_out)
  put_aside = plain.put_aside(moths, observed, ruled_out)
  left_count = matches.size + false_drops.size
  captions.summary(moths.size, observed, plain.fallen_count(moths, observed)).bytes
    + (if shows_steps { steps(moths, observed) } else { [] })
    + (if ruled_out.size > 0 { ruled_out_text(ruled_out, put_aside.size, left_count) } else { [] })
    + pile("TRUE MATCHES", moths, matches, [], view)
    + pile("FALSE DROPS", moths, false_drops, observations.plain_named_traits(observed), view)
    + captions.footer(max(matches.size, false_drops.size), view).bytes
}

pub spec fn steps(moths: [Moth], observed: [Observation]) -> [u8] {
  "\nSTEPS\n".bytes + range_list(0, observed.size).flat_map(done => step(moths, observed, done))
}

// What went in is what a search for the earlier observations drops. What fell is what a search
// drops that has this one too.
pub spec fn step(moths: [Moth], observed: [Observation], done: Int) -> [u8] {
  observation = observed.get(done) else return []
  went_in = plain.fallen_count(moths, observed[..done])
  matches = plain.matches(moths, observed[..done + 1]).size
  false_drops = plain.false_drops(moths, observed[..done + 1]).size
  step_text(done + 1, observation, went_in, matches, false_drops)
}

pub spec fn step_text(
  number: Int,
  observation: [Trait],
  went_in: Int,
  matches: Int,
  false_drops: Int,
) -> [u8] {
  "  ".bytes
    + signed_decimal(number)
    + ". ".bytes
    + observation.map(trait => trait.name).join("/")
    + ": ".bytes
    + decimal_with_commas(went_in)
    + " went in, ".bytes
    + decimal_with_commas(matches + false_drops)
    + " fell (".bytes
    + decimal_with_commas(matches)
    + " true, ".bytes
    + decimal_with_commas(false_drops)
    + " false)\n".bytes
}

pub spec fn ruled_out_text(ruled_out: [Trait], put_aside: Int, left: Int) -> [u8] {
  "\nNot ".bytes
    + ruled_out.map(trait => trait.name).join("/")
    + ": ".bytes
    + decimal_with_commas(put_aside)
    + " put aside, ".bytes
    + decimal_with_commas(left)
    + " left.\n".bytes
}

// A heading that has the pile's count, and an entry for each card that's in view.
pub spec fn pile(title: Str, moths: [Moth], cards: [Int], explained: [Trait], view: View) -> [u8] {
  require cards.size <= species.count

  (start, end) = view.span(cards.size)
  "\n{title}: ".bytes
    + decimal_with_commas(cards.size)
    + captions.part_shown(cards.size, view).bytes
    + "\n".bytes
    + entries(moths, cards[start..end], explained)
}

pub spec fn entries(moths: [Moth], cards: [Int], explained: [Trait]) -> [u8] {
  cards.flat_map(card => entry_at(moths, card, explained))
}

spec fn entry_at(moths: [Moth], card: Int, explained: [Trait]) -> [u8] {
  if not (0 <= card < min(moths.size, species.count)) { return [] }
  listing.entry(card, moths[card], explained)
}
