// The state of play, and what the student can do to it. This module knows nothing about the screen.
import random { Rng }
import ./attempt { Attempt, Change, Revision }
import ./board { Guess, a_wrong_seating_shows }
import ./choice { Choice }
import ./hint { Hint }
import ./kinship { Pattern }
import ./level { Level }
import ./light { Light }
import ./party { GuestId }
import ./puzzle { Puzzle }
import ./tree { ChairId }

pub type Direction = left | right | up | down

// A way to leave the current puzzle behind. All but the first start a fresh one.
pub type Departure =
  | quit
  | same_level      // By n.
  | jump(Level)     // By the level's digit.
  | next_level      // By Enter, on a solved tree.
  | choose(Choice)  // By Enter, in the chooser. It stays on the same level.

// Enter mustn't agree to a question that it raised itself, so those questions need a y instead.
pub fn Departure.needs_yes(self) -> Bool { self is :next_level | :choose(_) }

// The picks that the student is making. They only come into force along with a fresh puzzle.
pub data Chooser { draft: Choice, refused: Pattern? = none }

pub type Action =
  | move(Direction)
  | seat(GuestId)
  | pencil(GuestId)
  | clear
  | undo
  | redo
  | next_remark
  | previous_remark
  | toggle_light
  | reverse_light
  | next_term
  | previous_term
  | hint(page_count: Size)  // The pages that the window needs for the note that's showing.
  | toggle_help
  | open_chooser
  | pick(Pattern)
  | close_chooser
  | leave(Departure)
  | go_back
  | confirm
  | say_yes
  | dismiss

// What the game is telling the student.
pub type Message =
  | welcome
  | usual  // What the light shows, or else what the selected remark means.
  | nudge(Hint)
  | answer(Hint)
  | unsuitable(GuestId, ChairId)
  | occupied(GuestId)  // Their chair has no room for a guess.
  | undone(Change)
  | redone(Change)
  | confirming(Departure)  // The question of whether to leave work behind.
  | returned               // To a puzzle that isn't solved.
  | nothing_kept
  | misseated  // Everyone has a chair, but it isn't the solution.
  | solved

pub type Game {
  rng: Rng,
  pub readonly current: Attempt,
  pub readonly kept: Attempt? = none,  // The puzzle that the student last left.
  is_in_digit_run: Bool = false,       // The last key was a digit that started this puzzle.
  pub readonly light: Light? = none,
  pub readonly message: Message = :welcome,
  pub readonly hint_page: Size = 0,  // Counted from 0, within the nudge or the answer.
  pub readonly is_help_open: Bool = false,
  pub readonly chooser: Chooser? = none,
  pub readonly has_quit: Bool = false,
}
  // The toast only shows for a seating that has won.
  claim if @message is :solved { @current.board.solves(@current.puzzle) }
  // After a win, the game has no more advice about the seating, since none could be followed.
  claim if @current.board.solves(@current.puzzle) {
    @message is :solved | :usual | :welcome | :confirming(_) | :nothing_kept
  }
  // The hint that's showing is the one for the seating as it stands.
  claim if @message is :nudge(given) | :answer(given) {
    given == hint.find(@current.puzzle.party, @current.board.seats)
  }
  // A question only shows while there's work to ask about.
  claim if @message is :confirming(_) { @asks_before_leaving() }
  // When the game says that a remark is marked ✗, one is.
  claim if @message is :misseated { @current.board.has_false_remark(@current.puzzle.party) }

pub fn Game.new(take rng: Rng, level: Level, take chosen: Choice = choice.usual_climb) -> Game {
  current = Attempt.new(edit rng, level, chosen)
  Game { rng, current }
}

// `rng` makes the puzzles that come after this one.
pub fn Game.playing(take puzzle: Puzzle, level: Level, take rng: Rng) -> Game {
  Game { rng, current: Attempt.at(puzzle, level) }
}

pub fn Game.is_solved(self) -> Bool { @current.is_solved() }

// The student has neither quit nor moved on.
spec fn Game.is_same_puzzle(self, before: Game) -> Bool {
  @current.puzzle == before.current.puzzle and @has_quit == before.has_quit
}

// Something is written on an unsolved tree, or undo or redo could put something back on it.
spec fn is_worth_keeping(work: Attempt) -> Bool {
  (not work.board.is_blank() or work.history.size > 0 or work.future.size > 0)
    and not work.is_solved()
}

spec fn Game.is_untouched(self, before: Game) -> Bool {
  @is_same_puzzle(before)
    and @current.board == before.current.board
    and @current.history == before.current.history
    and @current.future == before.current.future
}

// The two have the same work in them, but one change is undone in `earlier` and made in `later`.
spec fn is_one_change_apart(earlier: Game, change: Change, later: Game) -> Bool {
  later.is_same_puzzle(earlier)
    and later.current.history
      == earlier.current.history + [Revision { change, board: earlier.current.board }]
    and earlier.current.future
      == later.current.future + [Revision { change, board: later.current.board }]
}

spec fn departure_asked_for(before: Game, action: Action) -> Departure? {
  match (action, before.message) {
    (:leave(departure), _) => departure
    (:confirm | :say_yes, :confirming(departure)) => departure
    (:confirm, _) if before.is_solved() => :next_level
    else => none
  }
}

spec fn agrees_to(asked: Departure, action: Action) -> Bool {
  match asked {
    :quit | :same_level | :jump(_) => action is :confirm
    :next_level | :choose(_) => action is :say_yes
  }
}

pub fn Game.act(edit self, action: Action) {
  spec before = old self
  spec is_agreed = before.message is :confirming(asked) and agrees_to(asked, action)
  spec asked_for = departure_asked_for(before, action)
  spec departure_taken = if is_agreed or not before.asks_before_leaving() {
    asked_for
  } else {
    none
  }

  // Unfinished work, in either puzzle, is only left behind by two actions in a row: one to leave,
  // and one to agree. Going back only swaps the two.
  spec has_work =
    is_worth_keeping(before.current) or (before.kept is some(other) and is_worth_keeping(other))
  claim if has_work and not is_agreed and action is not :go_back {
    @is_same_puzzle(before) and @kept == before.kept
  }

  claim if @message is :confirming(asked) {
    asked_for == asked and not is_agreed and @is_untouched(before)
  }

  // Doing the same again never agrees to the question that's showing.
  claim if @message is :confirming(asked) { not agrees_to(asked, action) }

  // Turning a question down changes neither puzzle, not even a cursor.
  claim if action is :dismiss {
    @current == before.current and @kept == before.kept and @message is not :confirming(_)
  }

  // A run of digits starts when one leaves without a question, and lasts only while they do.
  claim @is_in_digit_run == (action is :leave(:jump(_)) and departure_taken is not none)

  // A puzzle is kept just as it was left, and nothing that's done to the other one changes it. One
  // that's only passed in a run of digits doesn't take its place.
  spec is_passed = action is :leave(:jump(_)) and before.is_in_digit_run
  spec is_going_back = action is :go_back and before.kept is not none
  claim if is_going_back or (departure_taken is not none | some(:quit) and not is_passed) {
    @kept == before.current
  } else {
    @kept == before.kept
  }

  // Going back shows just what was kept, with no question, and uses up none of the fresh puzzles.
  claim if action is :go_back {
    @has_quit == before.has_quit
      and identical(@rng, before.rng)
      and if before.kept is some(other) {
        @current == other
          and @light is none
          and @message == if other.is_solved() { :solved } else { :returned }
      } else {
        @current == before.current and @message is :nothing_kept
      }
  }

  // Each change to the tree is recorded, and ends what can be redone.
  claim if action is :seat(_) | :pencil(_) | :clear {
    @is_untouched(before)
      or (not before.is_solved()
        and @is_same_puzzle(before)
        and @current.board != before.current.board
        and @current.history.last() is some(latest)
        and latest.board == before.current.board
        and @current.history == before.current.history + [latest]
        and @current.future.size == 0)
  }

  // Undo takes back just the latest change, and redo puts back just the one that was last undone.
  claim if action is :undo {
    if before.is_solved() or before.current.history.size == 0 {
      @is_untouched(before)
    } else {
      @message is :undone(change) and is_one_change_apart(self, change, before)
    }
  }

  claim if action is :redo {
    if before.is_solved() or before.current.future.size == 0 {
      @is_untouched(before)
    } else {
      @message is :redone(change) and is_one_change_apart(before, change, self)
    }
  }

  // Nothing else changes it, so a hint never seats anyone.
  claim if action is not :seat(_)
      | :pencil(_)
      | :clear
      | :undo
      | :redo
      | :leave(_)
      | :go_back
      | :confirm
      | :say_yes {
    @is_untouched(before)
  }

  claim if action is :leave(_) | :confirm | :say_yes {
    @is_untouched(before) or @has_quit or @current.board.is_blank()
  }

  // A fresh puzzle is on the level that was asked for. A new choice stays on the same one.
  claim match departure_taken {
    some(:same_level | :choose(_)) => @current.level == before.current.level
    some(:jump(wanted)) => @current.level == wanted
    some(:next_level) => @current.level == before.current.level.next()
    some(:quit) | none => true
  }

  // Going back aside, the choice only changes when the student asks for another.
  claim if departure_taken is some(:choose(chosen)) {
    @current.choice == chosen and @current.board.is_blank()
  } else {
    is_going_back or @current.choice == before.current.choice
  }

  // A guess never seats anyone either, or makes them stand.
  claim if action is :pencil(_) { @current.board.seats == before.current.board.seats }

  // A hint never outlasts the seating that it was reasoned from.
  claim if @message is :nudge(_) | :answer(_) {
    @current.puzzle == before.current.puzzle and @current.board == before.current.board
  }

  // The answer only comes after the nudge's last page, and starts on its own first.
  claim if @message is :answer(_) and before.message is not :answer(_) {
    before.message is :nudge(_)
      and action is :hint(page_count)
      and before.hint_page + 1 >= page_count
      and @hint_page == 0
  }

  // A guest can always be put in a chair that suits them.
  claim if action is :seat(guest)
      and not before.is_solved()
      and before.current.suits_cursor(guest) {
    @current.board.seats[guest] == before.current.cursor
  }

  was_in_digit_run = replace(edit @is_in_digit_run, false)

  // These notes last for just one action, so that a later key can't answer a question by accident.
  // That holds for every action: Enter has to put back a question that's waiting for y.
  question = @question()
  if @message is :confirming(_) | :unsuitable(_, _) | :occupied(_) | :returned | :nothing_kept {
    @message = :usual
  }

  // A u that's held past the blank tree leaves up the note about U.
  if @message is :undone(_) | :redone(_) and action is not :undo | :redo { @message = :usual }

  match action {
    :move(direction) => @move(direction)
    :seat(guest) => @seat(guest)
    :pencil(guest) => @pencil(guest)
    :clear => @write(:clear(@current.cursor))
    :undo => if @current.undo() is some(change) { @message = :undone(change) }
    :redo => if @current.redo() is some(change) { @message = :redone(change) }
    :next_remark => @select_remark(1)
    :previous_remark => @select_remark(-1)
    :toggle_light => @set_light(
      if @light?.chair == @current.cursor {
        none
      } else {
        Light { ..@light_or_new(), chair: @current.cursor }
      }
    )
    :reverse_light => @set_light(@light_or_new().reversed())
    :next_term => @set_light(@light_or_new().with_other_term(@current.puzzle.party.tree, 1))
    :previous_term => @set_light(@light_or_new().with_other_term(@current.puzzle.party.tree, -1))
    :hint(page_count) => @hint(page_count)
    :toggle_help => @is_help_open = not @is_help_open
    :open_chooser => @chooser = Chooser { draft: @current.choice }
    :pick(pattern) => if edit @chooser is some(open) {
      open.refused = if open.draft.toggle(pattern) { none } else { pattern }
    }
    :close_chooser => @chooser = none
    :leave(departure) => @ask_or_leave(departure, was_in_digit_run)
    :go_back => @go_back()
    :confirm => match question {
      some(departure) if departure.needs_yes() => @message = :confirming(departure)
      some(departure) => @leave(departure)
      none => if @is_solved() { @ask_or_leave(:next_level, was_in_digit_run) }
    }
    :say_yes => if question is some(departure) and departure.needs_yes() { @leave(departure) }
    :dismiss => @dismiss()
  }
}

// A key that has no action still ends a run of digits.
pub fn Game.ignore_key(edit self) {
  claim identical(self, Game { ..old self, is_in_digit_run: false })

  @is_in_digit_run = false
}

// Left and right follow the chairs' numbers. Up and down go to the nearest chair in that row.
fn Game.move(edit self, direction: Direction) {
  chairs = @current.puzzle.party.tree.chairs
  here = chairs[@current.cursor]
  @current.cursor = match direction {
    :left => (@current.cursor - 1).floor_mod(chairs.size)
    :right => (@current.cursor + 1) % chairs.size
    :up | :down => {
      generation = here.generation + if direction is :up { -1 } else { 1 }
      row = @current.puzzle.party.tree.chairs_where(chair => chairs[chair].generation == generation)
      row.min_by(chair => (chairs[chair].column - here.column).abs()) else @current.cursor
    }
  }
}

fn Game.seat(edit self, guest: GuestId) {
  if @is_solved() { return }
  if @current.suits_cursor(guest) {
    @write(:seat(guest, @current.cursor))
  } else {
    @message = :unsuitable(guest, @current.cursor)
  }
}

fn Game.pencil(edit self, guest: GuestId) {
  if @is_solved() { return }
  if not @current.suits_cursor(guest) {
    @message = :unsuitable(guest, @current.cursor)
  } else if @current.board.occupant(@current.cursor) is some(sitter) {
    @message = :occupied(sitter)
  } else {
    guess = Guess { guest, chair: @current.cursor }
    @write(if @current.board.guesses.has(guess) { :rub_out(guess) } else { :pencil(guess) })
  }
}

fn Game.write(edit self, change: Change) {
  proved require if change is :seat(guest, chair) {
    chair == @current.cursor and @current.suits_cursor(guest)
  }

  if not @current.write(change) { return }
  proof a_wrong_seating_shows(@current.board, @current.puzzle)
  @message = if @current.is_solved() {
    :solved
  } else if @current.board.seats.has(none) {
    :usual
  } else {
    :misseated
  }
}

fn Game.select_remark(edit self, offset: Int) {
  @current.selected_remark =
    (@current.selected_remark + offset).floor_mod(@current.puzzle.party.remarks.size)
  term = @current.puzzle.party.remarks[@current.selected_remark].term
  @set_light(@light.map(shining => Light { ..shining, term }))
}

// A new light shines the selected remark's term from the cursor. It stays when the cursor leaves.
fn Game.light_or_new(self) -> Light {
  @light else Light {
    chair: @current.cursor,
    term: @current.puzzle.party.remarks[@current.selected_remark].term,
  }
}

// The light's note takes the place of any other.
fn Game.set_light(edit self, shining: Light?) {
  @light = shining
  @message = :usual
}

// Puts away the light, and whichever note is showing. That's also how a hint ends, and how a
// question is turned down.
fn Game.dismiss(edit self) {
  @light = none
  @message = :usual
}

// Asking again turns the nudge's pages, and then goes around the answer's. It never seats anyone.
fn Game.hint(edit self, page_count: Size) {
  if @is_solved() { return }
  if @is_hinting() and @hint_page + 1 < page_count {
    @hint_page += 1
    return
  }

  @hint_page = 0
  @light = none
  if @message is :nudge(given) {
    if given.finding is :placed(found) { @current.cursor = found.chairs[0] }
    @message = :answer(given)
  } else if @message is not :answer(_) {
    given = hint.find(@current.puzzle.party, @current.board.seats)
    @current.selected_remark = given.remarks(@current.puzzle.party)[0]
    @message = :nudge(given)
  }
}

pub fn Game.is_hinting(self) -> Bool { @message is :nudge(_) | :answer(_) }

// The departure that the student is being asked about.
pub fn Game.question(self) -> Departure? {
  if @message is :confirming(departure) { departure } else { none }
}

pub fn Game.has_kept_work(self) -> Bool { @kept is some(other) and other.has_unfinished_work() }

// The kept puzzle's work counts too, since quitting loses it, and a puzzle that's left takes its
// place. Going back loses neither, so that never asks.
pub fn Game.asks_before_leaving(self) -> Bool { @current.has_unfinished_work() or @has_kept_work() }

fn Game.ask_or_leave(edit self, departure: Departure, was_in_digit_run: Bool) {
  @chooser = none
  if @asks_before_leaving() {
    @message = :confirming(departure)
    return
  }

  // Digits in a row are likely a slip, such as a chair's number, so they only pass through the
  // puzzles in between.
  is_digit = departure is :jump(_)
  @leave(departure, is_passing: is_digit and was_in_digit_run)
  @is_in_digit_run = is_digit
}

// Keeps the puzzle that was showing, unless the student was only passing through it.
fn Game.leave(edit self, departure: Departure, is_passing: Bool = false) {
  fresh = match departure {
    :quit => {
      @has_quit = true
      return
    }
    :same_level => Attempt.new(edit @rng, @current.level, @current.choice)
    :jump(wanted) => Attempt.new(edit @rng, wanted, @current.choice)
    :next_level => Attempt.new(edit @rng, @current.level.next(), @current.choice)
    :choose(chosen) => Attempt.new(edit @rng, @current.level, chosen)
  }

  @switch_to(fresh, kept: if is_passing { @kept } else { @current })
}

fn Game.go_back(edit self) {
  if @kept is some(other) {
    @switch_to(other, kept: @current)
    @message = if @is_solved() { :solved } else { :returned }
  } else {
    @message = :nothing_kept
  }
}

// No hint, light or question carries over from one puzzle to another.
fn Game.switch_to(edit self, take next: Attempt, take kept: Attempt?) {
  self = Game { rng: @rng, current: next, kept, has_quit: @has_quit }
}
