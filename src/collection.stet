// The species and their cards, and the search that tells true matches from false drops.
import ./deck { Deck }
import ./notches
import ./species { Moth }
import ./traits { Trait }

// A moth's card is at the same index in the deck.
pub type Collection { pub readonly moths: List<Moth>, deck: Deck }

// The indexes of the cards that fell out, in the deck's order.
pub data Piles { matches: List<Size>, false_drops: List<Size> }

pub fn Collection.new(take moths: List<Moth>) -> Collection {
  deck = Deck.punch(moths.size, index => moths[index].notches())
  Collection { moths, deck }
}

// Shakes the deck once, and then reads only the cards that fell, as a person would.
pub fn Collection.identify(self, wanted: [Trait]) -> Piles {
  var matches = List<Size>(), false_drops = List<Size>()
  for index in @deck.shake(notches.superimpose(wanted)) {
    if wanted.all(trait => @moths[index].has(trait)) {
      matches.push(index)
    } else {
      false_drops.push(index)
    }
  }

  Piles { matches, false_drops }
}
