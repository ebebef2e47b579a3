// A party that has been shown to have exactly one seating. The game can only be played on these.
import ./deduction
import ./party { Party, fits }
import ./tree { ChairId }

// No deduction needs more remarks than this, so that a hint can spell out all of one.
pub const max_steps = 3

pub type Puzzle { pub readonly party: Party, pub readonly solution: List<ChairId> }
  claim fits(@party, @solution)
  claim every seating: List<ChairId> {
    if fits(@party, seating) { seating == @solution }
  }

  // Everyone is mentioned, so that a hint about them always has a term to explain.
  claim every guest in 0..@party.guests.size {
    @party.remarks.any(remark => remark.involves(guest))
  }

// Returns none unless everyone is mentioned, and can be seated from a blank tree without a guess.
pub fn Puzzle.of(take party: Party) -> Puzzle? {
  for guest in 0..party.guests.size {
    if not party.remarks.any(remark => remark.involves(guest)) { return none }
  }

  solution = try deduction.solve(party, max_steps)
  if party.accepts(solution) { Puzzle { party, solution } } else { none }
}
