// A party that has been shown to have exactly one seating. The game can only be played on these.
import ./deduction
import ./party { Party, fits }
import ./tree { ChairId }

// No deduction needs more remarks than this, so that a hint can spell out all of one.
pub const max_steps = 3

pub type Puzzle { pub readonly party: Party, pub readonly solution: List<ChairId> }
  claim fits(@party, @solution)
  claim every seating: List<ChairId> {
    if fits(@party, seating) { seating == @solution }
  }

// Returns none unless the party can be seated from a blank tree without a guess.
pub fn Puzzle.of(take party: Party) -> Puzzle? {
  solution = try deduction.solve(party, max_steps)
  if party.accepts(solution) { Puzzle { party, solution } } else { none }
}
