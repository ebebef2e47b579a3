// What the student has written on the tree.
import ./party { GuestId, Party, Seats, fits }
import ./puzzle { Puzzle }
import ./tree { ChairId }

pub data Guess { guest: GuestId, chair: ChairId }

pub type Board { pub readonly seats: Seats, pub readonly guesses: List<Guess> = [] }
  // No two guests share a chair.
  claim every a in 0..@seats.size {
    every b in 0..@seats.size { a == b or @seats[a] is none or @seats[a] != @seats[b] }
  }

pub fn Board.new(party: Party) -> Board { Board { seats: party.nobody_seated() } }

pub fn Board.occupant(self, chair: ChairId) -> GuestId? { @seats.find(chair) }

// Moves a guest to a chair. Whoever was in it stands up, and nobody else moves.
pub fn Board.seat(edit self, guest: GuestId, chair: ChairId) {
  claim @seats.size == (old @seats).size and @seats[guest] == chair
  claim every other in 0..@seats.size {
    other == guest or (old @seats)[other] == chair or @seats[other] == (old @seats)[other]
  }

  if @occupant(chair) is some(sitter) { @seats[sitter] = none }
  @seats[guest] = chair
}

pub fn Board.toggle_guess(edit self, guess: Guess) {
  if @guesses.find(guess) is some(at) { _ = @guesses.remove(at) } else { @guesses.push(guess) }
}

pub fn Board.guesses_at(self, chair: ChairId) -> List<GuestId> {
  @guesses.filter(guess => guess.chair == chair).map(guess => guess.guest).sorted()
}

// Makes a chair's guest stand up, or if it's empty, rubs out its guesses.
pub fn Board.clear(edit self, chair: ChairId) {
  if @occupant(chair) is some(sitter) {
    @seats[sitter] = none
  } else {
    @guesses.retain(guess => guess.chair != chair)
  }
}

pub fn Board.solves(self, played: Puzzle) -> Bool {
  // Every seating that fits the remarks wins, and nothing else does.
  claim every seating: List<ChairId> {
    if is_seated_as(@seats, seating) { result == fits(played.party, seating) }
  }

  claim if result {
    every seat in @seats { seat is not none }
  }

  if @seats.size != played.solution.size { return false }
  for guest, seat in @seats {
    if seat != played.solution[guest] { return false }
  }

  true
}

spec fn is_seated_as(seats: [ChairId?], seating: [ChairId]) -> Bool {
  seats.size == seating.size and every guest in 0..seats.size { seats[guest] == seating[guest] }
}
