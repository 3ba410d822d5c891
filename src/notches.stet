// The code: which holes on a card's edge each trait notches.
import random
import ./traits { Trait }

// A moth's eight traits notch about 40% of the holes, so a typical search has about as many false
// drops as true matches. A real deck would want fewer, but they're what the exhibit is about.
pub const hole_count = 64
pub const notches_per_trait = 4

pub type Hole = Int where 0 <= it < hole_count

// A set of holes, in which hole h is bit h.
pub type Holes = u64

// Changing the seed, or the order of the traits, changes every card.
const code_seed = 1947
const code: List<Holes> = draw_code()

fn draw_code() -> List<Holes> {
  var rng = random.new(code_seed)
  Trait.all.map(_ => {
    var holes: Holes = 0
    while holes.count_ones() < notches_per_trait { holes |= u64(1) << rng.below(hole_count) }
    holes
  })
}

pub fn of_trait(trait: Trait) -> Holes { code[Int(trait)] }

const code_holes = code.map(holes => list(holes))

// Returns a trait's holes in rising order.
pub fn holes_of(trait: Trait) -> [Hole] {
  claim result.size == notches_per_trait
  claim every hole in 0..hole_count { result.has(hole) == has_bit(of_trait(trait), hole) }
  claim every needle in 1..notches_per_trait { result[needle - 1] < result[needle] }

  code_holes[Int(trait)]
}

// No needle could tell two traits apart if they had the same holes.
claim every a: Trait {
  every b: Trait { (of_trait(a) == of_trait(b)) == (a == b) }
}

pub spec fn cuts(traits: [Trait], hole: Int) -> Bool {
  any trait in traits { has_bit(of_trait(trait), hole) }
}

// Returns every hole that any of the traits notches. For a moth's traits that's its card, and for
// the observed traits it's where the needles go.
pub fn superimpose(traits: [Trait]) -> Holes {
  claim every hole in 0..hole_count { has_bit(result, hole) == cuts(traits, hole) }

  var holes: Holes = 0
  for trait in traits { holes |= of_trait(trait) }

  holes
}

pub fn has(holes: Holes, hole: Hole) -> Bool {
  claim result == has_bit(holes, hole)

  (holes >> hole) & 1 == 1
}

// Returns the holes in rising order.
pub fn list(holes: Holes) -> List<Hole> {
  claim every hole in 0..hole_count { result.has(hole) == has_bit(holes, hole) }

  var found = List<Hole>()
  for hole in 0..hole_count {
    if has(holes, hole) { found.push(hole) }
  }

  found
}
