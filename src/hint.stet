// Chooses what to point out to a student who is stuck. It sees the party and the student's seats,
// and never the solution.
import ./deduction { Deduction, is_true_of }
import ./party { GuestId, Party, Seats, completes, fits }
import ./puzzle { max_steps }
import ./tree { ChairId }

pub type Finding =
  | clash(Size)           // This remark is false as its two guests are seated.
  | ruled_out(Deduction)  // It leaves out the chair that its guest is in.
  | placed(Deduction)     // It leaves one chair.

// The finding relies on `premises`, which are the student's seats without the doubted guests.
pub data Hint { finding: Finding, doubted: List<GuestId>, premises: Seats }

// Mistakes come first. In the claims, a seating that fits the remarks stands for the solution.
pub fn find(told: Party, seats: [ChairId?]) -> Hint {
  require seats.size == told.guests.size
  require seats.has(none) or told.remarks.any(remark => told.verdict(remark, seats) == false)

  // No step of a hint rules out a guest's true chair, and there are three steps at most.
  claim every seating: List<ChairId> {
    if fits(told, seating) and result.finding is :placed(found) | :ruled_out(found) {
      is_true_of(told, found, seating) and found.steps.size <= 3
    }
  }

  // It only sends a guest to their true chair, and only moves one who is in a wrong chair.
  claim every seating: List<ChairId> {
    if fits(told, seating) and result.finding is :placed(found) {
      found.chairs == [seating[found.guest]] and seats[found.guest] != seating[found.guest]
    }
  }

  claim if result.finding is :ruled_out(found) {
    seats[found.guest] is some(chair) and not found.chairs.has(chair)
  }

  // Two guests only clash if they're both seated, and one of them wrongly.
  claim every seating: List<ChairId> {
    if fits(told, seating) and result.finding is :clash(index) {
      result.doubted.all(guest => seats[guest] is not none)
        and result.doubted.any(guest => seats[guest] != seating[guest])
        and told.verdict(told.remarks[index], seats) == false
    }
  }

  // They're the two in the false remark, and it's judged by the student's own seats.
  claim if result.finding is :clash(index) {
    result.doubted == [told.remarks[index].speaker, told.remarks[index].subject]
      and result.premises == seats
  }

  // Any other hint either doubts a seat or builds on it, and never builds on a wrong one.
  claim if result.finding is not :clash(_) {
    result.premises.size == seats.size and every guest in 0..seats.size {
      if result.doubted.has(guest) {
        seats[guest] is not none and result.premises[guest] is none
      } else {
        result.premises[guest] == seats[guest]
      }
    }
  }

  claim every seating: List<ChairId> {
    if fits(told, seating) and result.finding is not :clash(_) {
      completes(seating, result.premises)
    }
  }

  if told.remarks.find_where(remark => told.verdict(remark, seats) == false) is some(index) {
    doubted: List<GuestId> = [told.remarks[index].speaker, told.remarks[index].subject]
    return Hint { finding: :clash(index), doubted, premises: seats }
  }

  premises = borne_out(told, seats)
  var doubted = List<GuestId>()
  for guest, seat in seats {
    if seat != premises[guest] { doubted.push(guest) }
  }

  refutation = deduction.deduce(told, premises, max_steps, (guest, chairs) => {
    seats[guest] is some(chair) and not chairs.has(chair)
  })

  if refutation is some(found) {
    return Hint { finding: :ruled_out(found), doubted, premises }
  }

  // A Puzzle can be deduced from a blank tree, and more right seats only make each step easier.
  found = deduction.deduce(told, premises, max_steps, (guest, chairs) => {
    chairs is [only] and seats[guest] != only
  }) else panic("a puzzle never needs a guess")

  Hint { finding: :placed(found), doubted, premises }
}

// Returns those of the student's seats that follow from a blank tree, or from others that do.
// Settling one never makes another harder to deduce, so the order doesn't matter.
fn borne_out(told: Party, seats: [ChairId?]) -> Seats {
  require seats.size == told.guests.size

  claim result.size == seats.size
  claim every guest in 0..seats.size { result[guest] is none or result[guest] == seats[guest] }
  claim every seating: List<ChairId> {
    if fits(told, seating) { completes(seating, result) }
  }

  var settled = told.nobody_seated()
  loop {
    found = deduction.deduce(told, settled, max_steps, (guest, chairs) => {
      chairs is [only] and seats[guest] == only
    }) else return settled

    settled[found.guest] = seats[found.guest]
  }
}

pub fn Hint.deduction(self) -> Deduction? {
  if @finding is :ruled_out(found) | :placed(found) { found } else { none }
}

// Returns the positions of the remarks that a hint draws on, in order. A guest who gets the last
// free chair needs none, so that hint has one to check the chair against.
pub fn Hint.remarks(self, told: Party) -> List<Size> {
  match @finding {
    :clash(index) => [index]
    :ruled_out(found) | :placed(found) => {
      if not found.steps.is_empty() { return Set.of(found.steps.map(step => step.remark)).keys() }
      [
        told.remarks.find_where(remark => remark.involves(found.guest))
          else panic("every guest is mentioned"),
      ]
    }
  }
}
