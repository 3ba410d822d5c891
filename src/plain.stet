// What a search has to find, going by a plain check of every species. Nothing here runs. The fast
// code is proved to agree with it, so the two mustn't share code, or one slip could change both.
import ./notches
import ./observations { Observation, has_any, is_match }
import ./species { Moth }
import ./traits { Trait }

// Whether, for every observation, the moth's card is notched at all four holes of some trait.
pub spec fn falls(moth: Moth, observed: [Observation]) -> Bool {
  every observation in observed { is_notched_for_any(moth, observation) }
}

pub spec fn is_notched_for_any(moth: Moth, offered: [Trait]) -> Bool {
  any trait in offered { is_notched_for(moth, trait) }
}

pub spec fn is_notched_for(moth: Moth, trait: Trait) -> Bool {
  every hole in 0..notches.hole_count {
    if has_bit(notches.of_trait(trait), hole) { notches.cuts(moth.traits, hole) }
  }
}

// The cards of the moths that have a trait of every observation.
pub spec fn matches(moths: [Moth], observed: [Observation]) -> [Int] {
  range_list(0, moths.size).filter(card => is_match(moths[card], observed))
}

// The other cards that fall.
pub spec fn false_drops(moths: [Moth], observed: [Observation]) -> [Int] {
  range_list(0, moths.size).filter(card => {
    not is_match(moths[card], observed) and falls(moths[card], observed)
  })
}

// How many cards fell, before any were put aside.
pub spec fn fallen_count(moths: [Moth], observed: [Observation]) -> Int {
  matches(moths, observed).size + false_drops(moths, observed).size
}

// The cards that fall, and whose moths have a ruled-out trait.
pub spec fn put_aside(moths: [Moth], observed: [Observation], ruled_out: [Trait]) -> [Int] {
  range_list(0, moths.size).filter(card => {
    falls(moths[card], observed) and has_any(moths[card], ruled_out)
  })
}

// Those of the cards whose moths have no ruled-out trait.
pub spec fn left(moths: [Moth], cards: [Int], ruled_out: [Trait]) -> [Int] {
  cards.filter(card => 0 <= card < moths.size and not has_any(moths[card], ruled_out))
}

// This is why no true match is missed: a moth's own trait cut its card at all four needles.
pub proof fn matches_fall(moths: [Moth], observed: [Observation]) {
  claim every moth in moths {
    if is_match(moth, observed) { falls(moth, observed) }
  }
}

// No card is in both piles, and before any observation they're all still in.
pub proof fn piles_fit_the_deck(moths: [Moth], observed: [Observation]) {
  claim fallen_count(moths, observed) <= moths.size
  claim if observed.size == 0 { fallen_count(moths, observed) == moths.size }
}
