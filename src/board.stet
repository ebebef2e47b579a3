// What the student has written on the tree.
import ./party { GuestId, Party, Seats, fits }
import ./puzzle { Puzzle }
import ./tree { ChairId }

pub data Guess { guest: GuestId, chair: ChairId }

pub type Board { pub readonly seats: Seats, pub readonly guesses: List<Guess> = [] }
  // No two guests share a chair.
  claim every a in 0..@seats.size {
    every b in 0..@seats.size { a == b or @seats[a] is none or @seats[a] != @seats[b] }
  }

pub fn Board.new(party: Party) -> Board { Board { seats: party.nobody_seated() } }

// The board has a seat for each guest, and nobody is in a chair that's for the other sex or family.
pub spec fn Board.is_for(self, party: Party) -> Bool {
  @seats.size == party.guests.size and every guest in 0..@seats.size {
    if @seats[guest] is some(chair) {
      chair < party.tree.chairs.size and party.guests[guest].suits(party.tree.chairs[chair])
    }
  }
}

pub spec fn Board.is_blank(self) -> Bool {
  @guesses.size == 0 and every seat in @seats { seat is none }
}

pub fn Board.occupant(self, chair: ChairId) -> GuestId? { @seats.find(chair) }

// Moves a guest to a chair. Whoever was in it stands up, and nobody else moves.
pub fn Board.seat(edit self, guest: GuestId, chair: ChairId) {
  claim @seats.size == (old @seats).size and @seats[guest] == chair
  claim every other in 0..@seats.size {
    other == guest or (old @seats)[other] == chair or @seats[other] == (old @seats)[other]
  }

  if @occupant(chair) is some(sitter) { @seats[sitter] = none }
  @seats[guest] = chair
}

pub fn Board.toggle_guess(edit self, guess: Guess) {
  if @guesses.find(guess) is some(at) { _ = @guesses.remove(at) } else { @guesses.push(guess) }
}

pub fn Board.guesses_at(self, chair: ChairId) -> List<GuestId> {
  @guesses.filter(guess => guess.chair == chair).map(guess => guess.guest).sorted()
}

// Makes a chair's guest stand up, or if it's empty, rubs out its guesses.
pub fn Board.clear(edit self, chair: ChairId) {
  claim @seats == (old @seats).map(seat => if seat == chair { none } else { seat })
  claim every guess in old @guesses { guess.chair == chair or @guesses.has(guess) }

  if @occupant(chair) is some(sitter) {
    @seats[sitter] = none
  } else {
    @guesses.retain(guess => guess.chair != chair)
  }
}

pub fn Board.solves(self, played: Puzzle) -> Bool {
  // Every seating that fits the remarks wins, and nothing else does.
  claim every seating: List<ChairId> {
    if is_seated_as(@seats, seating) { result == fits(played.party, seating) }
  }

  claim if result {
    every seat in @seats { seat is not none }
  }

  if @seats.size != played.solution.size { return false }
  for guest, seat in @seats {
    if seat != played.solution[guest] { return false }
  }

  true
}

spec fn is_seated_as(seats: [ChairId?], seating: [ChairId]) -> Bool {
  seats.size == seating.size and every guest in 0..seats.size { seats[guest] == seating[guest] }
}

pub spec fn Board.has_false_remark(self, party: Party) -> Bool {
  any remark in party.remarks {
    @seats[remark.speaker] is some(from)
      and @seats[remark.subject] is some(to)
      and party.tree.term(from, to) != remark.term
  }
}

// A student who has seated everyone, and hasn't won, can always find a remark that says why.
pub proof fn a_wrong_seating_shows(board: Board, played: Puzzle) {
  require board.is_for(played.party)
  claim board.seats.has(none) or board.solves(played) or board.has_false_remark(played.party)

  spec seating = board.seats.map(seat => seat else 0)
  prove if not board.seats.has(none) { is_seated_as(board.seats, seating) }
}
