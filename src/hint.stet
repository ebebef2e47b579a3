// Chooses what to point out to a student who is stuck.
import ./deduction { Deduction, is_true_of }
import ./party { GuestId, Seats, completes }
import ./puzzle { Puzzle, max_steps }
import ./tree { ChairId }

pub type Finding =
  | clash(Size)           // This remark is false as its two guests are seated.
  | ruled_out(Deduction)  // It leaves out the chair that its guest is in.
  | placed(Deduction)     // It leaves one chair.

// The finding relies on `premises`, which are the student's seats without the doubted guests.
pub data Hint { finding: Finding, doubted: List<GuestId>, premises: Seats }

// Mistakes come first. The solution only says which of the student's seats are unsafe to build on,
// and all of the reasoning is from the remarks and the other seats.
pub fn find(played: Puzzle, seats: [ChairId?]) -> Hint {
  require seats.size == played.solution.size
  require any guest in 0..seats.size { seats[guest] != played.solution[guest] }

  // No step of a hint rules out a guest's true chair, and there are three steps at most.
  claim if result.finding is :placed(found) | :ruled_out(found) {
    is_true_of(played.party, found, played.solution) and found.steps.size <= 3
  }

  // It only sends a guest to their true chair, and only moves one who is in a wrong chair.
  claim if result.finding is :placed(found) {
    found.chairs == [played.solution[found.guest]]
      and seats[found.guest] != played.solution[found.guest]
  }

  claim if result.finding is :ruled_out(found) {
    seats[found.guest] is some(chair) and not found.chairs.has(chair)
  }

  // Two guests only clash if they're both seated, and one of them wrongly.
  claim if result.finding is :clash(index) {
    result.doubted.all(guest => seats[guest] is not none)
      and result.doubted.any(guest => seats[guest] != played.solution[guest])
      and played.party.verdict(played.party.remarks[index], seats) == false
  }

  // They're the two in the false remark, and it's judged by the student's own seats.
  claim if result.finding is :clash(index) {
    result.doubted == [played.party.remarks[index].speaker, played.party.remarks[index].subject]
      and result.premises == seats
  }

  // Any other hint doubts just the wrong seats, and builds on just the right ones.
  claim if result.finding is not :clash(_) {
    result.premises.size == seats.size and every guest in 0..seats.size {
      result.doubted.has(guest)
          == (seats[guest] is not none and seats[guest] != played.solution[guest])
        and result.premises[guest] == if result.doubted.has(guest) { none } else { seats[guest] }
    }
  }

  told = played.party
  if told.remarks.find_where(remark => told.verdict(remark, seats) == false) is some(index) {
    doubted: List<GuestId> = [told.remarks[index].speaker, told.remarks[index].subject]
    return Hint { finding: :clash(index), doubted, premises: seats }
  }

  var premises = Seats(), doubted = List<GuestId>()
  for guest, seat in seats {
    is_right = seat == played.solution[guest]
    premises.push(if is_right { seat } else { none })
    if seat is not none and not is_right { doubted.push(guest) }
  }

  // The solution agrees with the premises, so whatever follows from them is true of it.
  prove completes(played.solution, premises)
  refutation = deduction.deduce(told, premises, max_steps, (guest, chairs) => {
    seats[guest] is some(chair) and not chairs.has(chair)
  })

  if refutation is some(found) {
    return Hint { finding: :ruled_out(found), doubted, premises }
  }

  // A Puzzle can be deduced from a blank tree, and more right seats only make each step easier.
  found = deduction.next_seat(told, premises, max_steps) else panic("a puzzle never needs a guess")
  Hint { finding: :placed(found), doubted, premises }
}

pub fn Hint.deduction(self) -> Deduction? {
  if @finding is :ruled_out(found) | :placed(found) { found } else { none }
}

// Returns the positions of the remarks that a hint draws on, in order. A guest who gets the last
// free chair needs none, so that hint has one to check the chair against.
pub fn Hint.remarks(self, told: party.Party) -> List<Size> {
  match @finding {
    :clash(index) => [index]
    :ruled_out(found) | :placed(found) => {
      if not found.steps.is_empty() { return Set.of(found.steps.map(step => step.remark)).keys() }
      [
        told.remarks.find_where(remark => remark.involves(found.guest))
          else panic("every guest is mentioned"),
      ]
    }
  }
}
