// The species and their cards, and the search that tells true matches from false drops.
import ./deck { Deck }
import ./notches
import ./species { Moth }
import ./traits { Trait }

// A moth's card is at the same index in the deck.
pub type Collection { pub readonly moths: List<Moth>, deck: Deck }
  claim @deck.size == @moths.size
  claim every index, moth in @moths {
    every hole in 0..notches.hole_count {
      @deck.is_notched(index, hole) == notches.cuts(moth.traits, hole)
    }
  }

// The indexes of the cards that fell out, in the deck's order.
pub data Piles { matches: List<Size>, false_drops: List<Size> }

pub fn Collection.new(take moths: List<Moth>) -> Collection {
  claim result.moths == old moths

  punched = Deck.punch(moths.size, index => moths[index].notches())
  Collection { moths, deck: punched }
}

// Shakes the deck once, and then reads only the cards that fell, as a person would.
pub fn Collection.identify(self, wanted: [Trait]) -> Piles {
  // The true matches are what a plain check of every species finds, so none is ever missed.
  claim every index, moth in @moths { result.matches.has(index) == has_all(moth, wanted) }

  // The false drops are the other species that are notched at every needle.
  claim every index, moth in @moths {
    result.false_drops.has(index) == (not has_all(moth, wanted) and is_notched_for(moth, wanted))
  }

  // Each pile has only real cards, once each and in order.
  claim every index in result.matches { index < @moths.size }
  claim every index in result.false_drops { index < @moths.size }
  claim deck.is_rising(result.matches) and deck.is_rising(result.false_drops)

  var matches = List<Size>(), false_drops = List<Size>()
  needles = notches.superimpose(wanted)
  fallen = @deck.shake(needles)
  prove every index, moth in @moths { @deck.falls(index, needles) == is_notched_for(moth, wanted) }

  // This is why no true match is missed: each needle is for a trait that cut the moth's card there.
  prove every moth in @moths {
    if has_all(moth, wanted) { is_notched_for(moth, wanted) }
  }

  for done, index in fallen {
    invariant every card: Size {
      matches.has(card) == (fallen[..done].has(card) and has_all(@moths[card], wanted))
    }

    invariant every card: Size {
      false_drops.has(card) == (fallen[..done].has(card) and not has_all(@moths[card], wanted))
    }

    if wanted.all(trait => @moths[index].has(trait)) {
      matches.push(index)
    } else {
      false_drops.push(index)
    }
  }

  Piles { matches, false_drops }
}

pub spec fn has_all(moth: Moth, wanted: [Trait]) -> Bool {
  every trait in wanted { moth.traits.has(trait) }
}

pub spec fn is_notched_for(moth: Moth, wanted: [Trait]) -> Bool {
  every hole in 0..notches.hole_count {
    if notches.cuts(wanted, hole) { notches.cuts(moth.traits, hole) }
  }
}
