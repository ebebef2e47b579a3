// The state of play, and what the student can do to it. This module knows nothing about the screen.
import random { Rng }
import ./board { Board, Guess }
import ./generator
import ./hint { Hint }
import ./level { Level }
import ./light { Light }
import ./party { GuestId }
import ./puzzle { Puzzle }
import ./tree { ChairId }

pub type Direction = left | right | up | down

// A way to leave the current puzzle behind.
pub type Departure = quit | start(Level)

pub type Action =
  | move(Direction)
  | seat(GuestId)
  | pencil(GuestId)
  | clear
  | undo
  | next_remark
  | previous_remark
  | toggle_light
  | reverse_light
  | next_term
  | previous_term
  | hint
  | toggle_help
  | leave(Departure)
  | confirm
  | dismiss

// What the game is telling the student.
pub type Message =
  | welcome
  | usual  // What the light shows, or else what the selected remark means.
  | nudge(Hint)
  | answer(Hint)
  | unsuitable(GuestId, ChairId)
  | occupied(GuestId)  // Their chair has no room for a guess.
  | confirming(Departure)
  | misseated  // Everyone has a chair, but it isn't the solution.
  | solved

pub type Game {
  rng: Rng,
  pub readonly level: Level,
  pub readonly puzzle: Puzzle,
  pub readonly board: Board,
  history: List<Board> = [],
  pub readonly cursor: ChairId = 0,
  pub readonly selected_remark: Size = 0,
  pub readonly light: Light? = none,
  pub readonly message: Message = :welcome,
  pub readonly is_help_open: Bool = false,
  pub readonly has_quit: Bool = false,
}

pub fn Game.new(take rng: Rng, level: Level) -> Game {
  fresh = generator.generate(edit rng, level)
  Game.playing(fresh, level, rng)
}

// `rng` makes the puzzles that come after this one.
pub fn Game.playing(take puzzle: Puzzle, level: Level, take rng: Rng) -> Game {
  Game { rng, level, board: Board.new(puzzle.party), puzzle }
}

pub fn Game.is_solved(self) -> Bool { @board.solves(@puzzle) }

pub fn Game.act(edit self, action: Action) {
  // Any other key withdraws the question, so that a later Enter can't answer it by accident.
  asked = if @message is :confirming(departure) { some(departure) } else { none }
  if @message is :confirming(_) | :unsuitable(_, _) | :occupied(_) { @message = :usual }

  match action {
    :move(direction) => @move(direction)
    :seat(guest) => @seat(guest)
    :pencil(guest) => @pencil(guest)
    :clear => @write(:clear)
    :undo => @undo()
    :next_remark => @select_remark(1)
    :previous_remark => @select_remark(-1)
    :toggle_light => @set_light(
      if @light?.chair == @cursor { none } else { Light { ..@light_or_new(), chair: @cursor } }
    )
    :reverse_light => @set_light(@light_or_new().reversed())
    :next_term => @set_light(@light_or_new().with_other_term(@puzzle.party.tree, 1))
    :previous_term => @set_light(@light_or_new().with_other_term(@puzzle.party.tree, -1))
    :hint => @hint()
    :toggle_help => @is_help_open = not @is_help_open
    :leave(departure) => if @has_work_to_lose() {
      @message = :confirming(departure)
    } else {
      @leave(departure)
    }
    :confirm => if asked is some(departure) {
      @leave(departure)
    } else if @is_solved() {
      @leave(:start(@level.next()))
    }
    :dismiss => @set_light(none)
  }
}

// Left and right follow the chairs' numbers. Up and down go to the nearest chair in that row.
fn Game.move(edit self, direction: Direction) {
  chairs = @puzzle.party.tree.chairs
  here = chairs[@cursor]
  @cursor = match direction {
    :left => (@cursor - 1).floor_mod(chairs.size)
    :right => (@cursor + 1) % chairs.size
    :up | :down => {
      generation = here.generation + if direction is :up { -1 } else { 1 }
      row = @puzzle.party.tree.chairs_where(chair => chairs[chair].generation == generation)
      row.min_by(chair => (chairs[chair].column - here.column).abs()) else @cursor
    }
  }
}

fn Game.suits_cursor(self, guest: GuestId) -> Bool {
  @puzzle.party.guests[guest].suits(@puzzle.party.tree.chairs[@cursor])
}

fn Game.seat(edit self, guest: GuestId) {
  if @suits_cursor(guest) { @write(:seat(guest)) } else { @message = :unsuitable(guest, @cursor) }
}

fn Game.pencil(edit self, guest: GuestId) {
  if not @suits_cursor(guest) {
    @message = :unsuitable(guest, @cursor)
  } else if @board.occupant(@cursor) is some(sitter) {
    @message = :occupied(sitter)
  } else {
    @write(:toggle_guess(guest))
  }
}

type Change = seat(GuestId) | toggle_guess(GuestId) | clear

// Changes the chair at the cursor, in a way that can be undone. A solved tree stays as it is.
fn Game.write(edit self, change: Change) {
  if @is_solved() { return }
  var draft = @board
  match change {
    :seat(guest) => draft.seat(guest, @cursor)
    :toggle_guess(guest) => draft.toggle_guess(Guess { guest, chair: @cursor })
    :clear => draft.clear(@cursor)
  }

  if draft == @board { return }
  @history.push(replace(edit @board, draft))
  @message = if @is_solved() {
    :solved
  } else if @board.seats.has(none) {
    :usual
  } else {
    :misseated
  }
}

fn Game.undo(edit self) {
  if @is_solved() { return }
  @board = @history.pop() else return
  @message = :usual
}

fn Game.select_remark(edit self, offset: Int) {
  @selected_remark = (@selected_remark + offset).floor_mod(@puzzle.party.remarks.size)
  term = @puzzle.party.remarks[@selected_remark].term
  @set_light(@light.map(shining => Light { ..shining, term }))
}

// A new light shines the selected remark's term from the cursor. It stays when the cursor leaves.
fn Game.light_or_new(self) -> Light {
  @light else Light { chair: @cursor, term: @puzzle.party.remarks[@selected_remark].term }
}

fn Game.set_light(edit self, shining: Light?) {
  @light = shining
  @message = :usual
}

// Asking again gives the answer, and then goes back to the nudge. A hint never seats anyone.
fn Game.hint(edit self) {
  if @is_solved() { return }
  @light = none
  if @message is :nudge(given) {
    if given.finding is :placed(found) { @cursor = found.chairs[0] }
    @message = :answer(given)
  } else {
    given = hint.find(@puzzle, @board.seats)
    @selected_remark = given.remarks(@puzzle.party)[0]
    @message = :nudge(given)
  }
}

fn Game.has_work_to_lose(self) -> Bool { not @history.is_empty() and not @is_solved() }

fn Game.leave(edit self, departure: Departure) {
  match departure {
    :quit => @has_quit = true
    :start(chosen) => self = Game.new(@rng, chosen)
  }
}
