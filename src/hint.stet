// Chooses what to point out to a student who is stuck.
import ./deduction { Deduction }
import ./party { GuestId, Seats, completes }
import ./puzzle { Puzzle, max_steps }
import ./tree { ChairId }

pub type Finding =
  | clash(Size)           // This remark is false as its two guests are seated.
  | ruled_out(Deduction)  // It leaves out the chair that its guest is in.
  | placed(Deduction)     // It leaves one chair.

// The finding relies on `premises`, which are the student's seats without the doubted guests.
pub data Hint { finding: Finding, doubted: List<GuestId>, premises: Seats }

// Mistakes come first. The solution only says which of the student's seats are unsafe to build on,
// and all of the reasoning is from the remarks and the other seats.
pub fn find(played: Puzzle, seats: [ChairId?]) -> Hint {
  require seats.size == played.solution.size
  require any guest in 0..seats.size { seats[guest] != played.solution[guest] }

  // A hint never rules out a guest's true chair, or sends them to another.
  claim if result.finding is :placed(found) | :ruled_out(found) {
    found.chairs.has(played.solution[found.guest])
  }

  told = played.party
  if told.remarks.find_where(remark => told.verdict(remark, seats) == false) is some(index) {
    doubted: List<GuestId> = [told.remarks[index].speaker, told.remarks[index].subject]
    return Hint { finding: :clash(index), doubted, premises: seats }
  }

  var premises = Seats(), doubted = List<GuestId>()
  for guest, seat in seats {
    is_right = seat == played.solution[guest]
    premises.push(if is_right { seat } else { none })
    if seat is not none and not is_right { doubted.push(guest) }
  }

  prove completes(played.solution, premises)
  refutation = deduction.deduce(told, premises, max_steps, (guest, chairs) => {
    seats[guest] is some(chair) and not chairs.has(chair)
  })

  if refutation is some(found) {
    return Hint { finding: :ruled_out(found), doubted, premises }
  }

  // A Puzzle can be deduced from a blank tree, and more right seats only make each step easier.
  found = deduction.next_seat(told, premises, max_steps) else panic("a puzzle never needs a guess")
  Hint { finding: :placed(found), doubted, premises }
}

pub fn Hint.deduction(self) -> Deduction? {
  if @finding is :ruled_out(found) | :placed(found) { found } else { none }
}

// Returns the positions of the remarks that a hint draws on, in order. A guest who gets the last
// free chair needs none, so that hint has one to check the chair against.
pub fn Hint.remarks(self, told: party.Party) -> List<Size> {
  match @finding {
    :clash(index) => [index]
    :ruled_out(found) | :placed(found) => {
      if not found.steps.is_empty() { return Set.of(found.steps.map(step => step.remark)).keys() }
      [
        told.remarks.find_where(remark => remark.involves(found.guest))
          else panic("every guest is mentioned"),
      ]
    }
  }
}
