// The reasoning that a student can do in their head. It sees the party and who is seated, and never
// the solution.
import ./party { GuestId, Party, Remark, completes, fits }
import ./tree { ChairId }

// One remark narrows a guest down to these chairs.
pub data Step { remark: Size, guest: GuestId, chairs: List<ChairId> }

// The guest belongs in one of these chairs. With no steps, they're just the ones that are left.
pub data Deduction { steps: List<Step>, guest: GuestId, chairs: List<ChairId> }

// The chairs that each guest might have.
type Options = List<List<ChairId>>

spec fn allows(options: [List<ChairId>], seating: [ChairId]) -> Bool {
  options.size == seating.size
    and every guest in 0..seating.size { options[guest].has(seating[guest]) }
}

// Each step is about one of its remark's two guests, and neither a step nor the conclusion leaves
// out its guest's chair in this seating.
pub spec fn is_true_of(party: Party, found: Deduction, seating: [ChairId]) -> Bool {
  found.guest < seating.size
    and found.chairs.has(seating[found.guest])
    and every step in found.steps {
      step.remark < party.remarks.size
        and party.remarks[step.remark].involves(step.guest)
        and step.guest < seating.size
        and step.chairs.has(seating[step.guest])
    }
}

// Returns a shortest deduction that seats one more guest.
pub fn next_seat(party: Party, seats: [ChairId?], max_steps: Size) -> Deduction? {
  deduce(party, seats, max_steps, (_, chairs) => chairs.size == 1)
}

// Returns a shortest deduction about a standing guest that narrows their chairs far enough.
pub fn deduce(
  party: Party,
  seats: [ChairId?],
  max_steps: Size,
  is_enough: fn(GuestId, [ChairId]) -> Bool,
) -> Deduction? {
  claim every seating: List<ChairId> {
    if fits(party, seating) and completes(seating, seats) and result is some(found) {
      is_true_of(party, found, seating)
    }
  }

  claim if result is some(found) {
    found.guest < seats.size and seats[found.guest] is none and is_enough(found.guest, found.chairs)
  }

  claim if result is some(found) { found.steps.size <= max_steps }

  var options = List.filled_by(party.guests.size, guest => open_chairs(party, seats, guest))
  for guest, chairs in options {
    if seats[guest] is none and is_enough(guest, chairs) {
      return Deduction { steps: [], guest, chairs }
    }
  }

  for step_count in 1..=max_steps {
    if extend(party, seats, edit options, none, step_count, is_enough) is some(found) {
      return found
    }
  }

  none
}

// The chairs that a guest might have before any remark is heard.
pub fn open_chairs(party: Party, seats: [ChairId?], guest: GuestId) -> List<ChairId> {
  claim every seating: List<ChairId> {
    if fits(party, seating) and completes(seating, seats) { result.has(seating[guest]) }
  }

  if seats[guest] is some(chair) { return [chair] }
  var free = List<ChairId>()
  for id, chair in party.tree.chairs {
    invariant every earlier in 0..id {
      if party.guests[guest].suits(party.tree.chairs[earlier]) and not seats.has(earlier) {
        free.has(earlier)
      }
    }

    if party.guests[guest].suits(chair) and not seats.has(id) { free.push(id) }
  }

  free
}

// Tries each chain of remarks in which a step involves the guest that the one before it narrowed.
fn extend(
  party: Party,
  seats: [ChairId?],
  edit options: Options,
  previous: GuestId?,
  steps_left: Size,
  is_enough: fn(GuestId, [ChairId]) -> Bool,
) -> Deduction? {
  claim options == old options
  claim every seating: List<ChairId> {
    if fits(party, seating) and allows(old options, seating) and result is some(found) {
      is_true_of(party, found, seating)
    }
  }

  claim if result is some(found) {
    found.guest < seats.size and seats[found.guest] is none and is_enough(found.guest, found.chairs)
  }

  claim if result is some(found) { found.steps.size <= max(steps_left, 1) }

  for index, remark in party.remarks {
    if previous is some(linked) and not remark.involves(linked) { continue }
    for guest in [remark.speaker, remark.subject] {
      if seats[guest] is not none { continue }
      chairs = narrow(party, options, remark, guest)
      if chairs.size == options[guest].size { continue }
      if is_enough(guest, chairs) {
        return Deduction { steps: [Step { remark: index, guest, chairs }], guest, chairs }
      }

      if steps_left <= 1 { continue }
      wider = replace(edit options[guest], chairs)
      rest = extend(party, seats, edit options, guest, steps_left - 1, is_enough)
      narrowed = replace(edit options[guest], wider)
      if rest is some(found) {
        return Deduction {
          ..found,
          steps: [Step { remark: index, guest, chairs: narrowed }] + found.steps,
        }
      }
    }
  }

  none
}

// Keeps those of a guest's chairs from which the remark could be true.
fn narrow(party: Party, options: [List<ChairId>], remark: Remark, guest: GuestId) -> List<ChairId> {
  claim every seating: List<ChairId> {
    if fits(party, seating)
        and allows(options, seating)
        and party.remarks.has(remark)
        and remark.involves(guest) {
      result.has(seating[guest])
    }
  }

  if guest == remark.speaker {
    options[guest].filter(
      from => options[remark.subject].any(to => party.tree.term(from, to) == remark.term)
    )
  } else {
    options[guest].filter(
      to => options[remark.speaker].any(from => party.tree.term(from, to) == remark.term)
    )
  }
}

// Seats guests by one deduction after another, until all are seated or nothing more follows.
pub fn seat_by_deduction(party: Party, edit seats: List<ChairId?>, max_steps: Size) {
  claim seats.size == (old seats).size
  claim every seating: List<ChairId> {
    if fits(party, seating) and completes(seating, old seats) { completes(seating, seats) }
  }

  while next_seat(party, seats, max_steps) is some(found) {
    [chair] = found.chairs else panic("next_seat leaves one chair")
    seats[found.guest] = chair
  }
}

// Returns the seating that deductions lead to from a blank tree, or none if they stop short.
pub fn solve(party: Party, max_steps: Size) -> List<ChairId>? {
  claim every seating: List<ChairId> {
    if fits(party, seating) and result is some(solution) { seating == solution }
  }

  var seats = party.nobody_seated(), solution = List<ChairId>()
  seat_by_deduction(party, edit seats, max_steps)
  for seat in seats { solution.push(try seat) }
  solution
}
