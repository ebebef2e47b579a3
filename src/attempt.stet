// One puzzle, with all of the student's work on it and their place in it.
import random { Rng }
import ./board { Board, Guess }
import ./choice { Choice }
import ./generator
import ./level { Level }
import ./party { GuestId }
import ./puzzle { Puzzle }
import ./tree { ChairId }

// Something that the student has done to the tree.
pub type Change = seat(GuestId, ChairId) | pencil(Guess) | rub_out(Guess) | clear(ChairId)

// A change, and the board that undoing or redoing it leads to.
pub data Revision { change: Change, board: Board }

pub type Attempt {
  pub readonly level: Level,
  pub readonly choice: Choice,
  pub readonly puzzle: Puzzle,
  pub readonly board: Board,
  pub readonly history: List<Revision> = [],  // What can be undone, with the next one last.
  pub readonly future: List<Revision> = [],   // What can be redone, likewise.
  pub cursor: ChairId = 0,
  pub selected_remark: Size = 0,
}
  claim @board.is_for(@puzzle.party)
  claim @choice.is_spoken_on(@puzzle.party.tree, @level)
  // A win can't be undone, so it can't be redone either.
  claim every earlier in @history {
    earlier.board.is_for(@puzzle.party) and not earlier.board.solves(@puzzle)
  }
  claim every later in @future {
    later.board.is_for(@puzzle.party) and not later.board.solves(@puzzle)
  }
  // Undo leads all the way back to a blank tree.
  claim if @history.size == 0 { @board.is_blank() } else { @history[0].board.is_blank() }

pub fn Attempt.new(edit rng: Rng, level: Level, take chosen: Choice) -> Attempt {
  fresh = generator.generate(edit rng, level, chosen)
  Attempt { level, choice: chosen, board: Board.new(fresh.party), puzzle: fresh }
}

pub fn Attempt.at(take puzzle: Puzzle, level: Level) -> Attempt {
  Attempt { level, choice: choice.usual_climb, board: Board.new(puzzle.party), puzzle }
}

pub fn Attempt.is_solved(self) -> Bool { @board.solves(@puzzle) }

pub fn Attempt.can_redo(self) -> Bool { not @future.is_empty() }

pub fn Attempt.has_unfinished_work(self) -> Bool {
  (not @history.is_empty() or @can_redo()) and not @is_solved()
}

pub fn Attempt.suits_cursor(self, guest: GuestId) -> Bool {
  @puzzle.party.guests[guest].suits(@puzzle.party.tree.chairs[@cursor])
}

// Changes the tree, in a way that can be undone. Returns false if the tree stays as it is, as a
// solved one does.
pub fn Attempt.write(edit self, change: Change) -> Bool {
  proved require if change is :seat(guest, chair) { chair == @cursor and @suits_cursor(guest) }

  if @is_solved() { return false }
  var draft = @board
  match change {
    :seat(guest, chair) => draft.seat(guest, chair)
    :pencil(guess) | :rub_out(guess) => draft.toggle_guess(guess)
    :clear(chair) => draft.clear(chair)
  }

  if draft == @board { return false }
  @history.push(Revision { change, board: replace(edit @board, draft) })
  @future.clear()
  true
}

// Returns the change that it took back, if any.
pub fn Attempt.undo(edit self) -> Change? {
  if @is_solved() { return none }
  Revision { change, board } = try @history.pop()
  @future.push(Revision { change, board: replace(edit @board, board) })
  change
}

// Returns the change that it put back, if any.
pub fn Attempt.redo(edit self) -> Change? {
  if @is_solved() { return none }
  Revision { change, board } = try @future.pop()
  @history.push(Revision { change, board: replace(edit @board, board) })
  change
}
