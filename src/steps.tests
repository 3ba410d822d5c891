import ./model { guesses, one_by_one, plain_identify, several_blocks, several_blocks_collection }
import ./traits { Feature }

fn plain_steps(moths: [Moth], observed: [Observation]) -> List<Step> {
  List.filled_by(observed.size, last => {
    piles = plain_identify(moths, observed[..last + 1])
    Step { matches: piles.matches.size, false_drops: piles.false_drops.size }
  })
}

test "each step counts a plain search for the observations so far" (
  moth: u8,
  doubts: [(Feature, u32); 3],
) {
  observed = guesses(several_blocks[moth], doubts)
  expect count(Search { collection: several_blocks_collection, observed })
    == plain_steps(several_blocks, observed)
}

test "the steps go on once the pile is empty" {
  observed = one_by_one(Feature.color.traits())
  steps = count(Search { collection: several_blocks_collection, observed })
  expect steps == plain_steps(several_blocks, observed)
  expect steps[9] == Step { matches: 0, false_drops: 0 }
}
