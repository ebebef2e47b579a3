// The state of play, and what the student can do to it. This module knows nothing about the screen.
part game_rules

import random { Rng }
import ./attempt { Attempt, Change, Revision }
import ./board { Guess, a_wrong_seating_shows }
import ./choice { Choice }
import ./hint { Hint }
import ./kinship { Pattern }
import ./level { Level }
import ./light { Light }
import ./party { GuestId }
import ./puzzle { Puzzle }
import ./tree { ChairId }

pub type Direction = left | right | up | down

// A way to leave the current puzzle behind. All but the first start a fresh one.
pub type Departure =
  | quit
  | same_level      // By n.
  | jump(Level)     // By the level's digit.
  | next_level      // By Enter, on a solved tree.
  | choose(Choice)  // By Enter, in the chooser. It stays on the same level.

// Enter mustn't agree to a question that it raised itself, so those questions need a y instead.
pub fn Departure.needs_yes(self) -> Bool { self is :next_level | :choose(_) }

// The picks that the student is making. They only come into force along with a fresh puzzle.
pub data Chooser { draft: Choice, refused: Pattern? = none }

pub type Action =
  | move(Direction)
  | seat(GuestId)
  | pencil(GuestId)
  | clear
  | undo
  | redo
  | next_remark
  | previous_remark
  | toggle_light
  | reverse_light
  | next_term
  | previous_term
  | hint(page_count: Size)  // The pages that the window needs for the note that's showing.
  | toggle_help
  | open_chooser
  | pick(Pattern)
  | close_chooser
  | leave(Departure)
  | go_back
  | confirm
  | say_yes
  | dismiss

// What the game is telling the student.
pub type Message =
  | welcome
  | usual  // What the light shows, or else what the selected remark means.
  | nudge(Hint)
  | answer(Hint)
  | unsuitable(GuestId, ChairId)
  | occupied(GuestId)  // Their chair has no room for a guess.
  | undone(Change)
  | redone(Change)
  | confirming(Departure)  // The question of whether to leave work behind.
  | returned               // To a puzzle that isn't solved.
  | nothing_kept
  | misseated  // Everyone has a chair, but it isn't the solution.
  | solved

pub type Game {
  rng: Rng,
  pub readonly current: Attempt,
  pub readonly kept: Attempt? = none,  // The puzzle that the student last left.
  is_in_digit_run: Bool = false,       // The last key was a digit that started this puzzle.
  pub readonly light: Light? = none,
  pub readonly message: Message = :welcome,
  pub readonly hint_page: Size = 0,  // Counted from 0, within the nudge or the answer.
  pub readonly is_help_open: Bool = false,
  pub readonly chooser: Chooser? = none,
  pub readonly has_quit: Bool = false,
}
  // The toast only shows for a seating that has won.
  claim if @message is :solved { @current.board.solves(@current.puzzle) }
  // After a win, the game has no more advice about the seating, since none could be followed.
  claim if @current.board.solves(@current.puzzle) {
    @message is :solved | :usual | :welcome | :confirming(_) | :nothing_kept
  }
  // The hint that's showing is the one for the seating as it stands.
  claim if @message is :nudge(given) | :answer(given) {
    given == hint.find(@current.puzzle.party, @current.board.seats)
  }
  // A question only shows while there's work to ask about.
  claim if @message is :confirming(_) { @asks_before_leaving() }
  // When the game says that a remark is marked ✗, one is.
  claim if @message is :misseated { @current.board.has_false_remark(@current.puzzle.party) }

pub fn Game.new(take rng: Rng, level: Level, take chosen: Choice = choice.usual_climb) -> Game {
  current = Attempt.new(edit rng, level, chosen)
  Game { rng, current }
}

// `rng` makes the puzzles that come after this one.
pub fn Game.playing(take puzzle: Puzzle, level: Level, take rng: Rng) -> Game {
  Game { rng, current: Attempt.at(puzzle, level) }
}

pub fn Game.is_solved(self) -> Bool { @current.is_solved() }

// game_rules.stet spells out each of these claims, in the same order.
pub fn Game.act(edit self, action: Action) {
  spec before = old self

  claim leaves_work_only_if_agreed(before, action, self)
  claim asks_without_leaving(before, action, self)
  claim repeating_never_agrees(action, self)
  claim turning_down_changes_nothing(before, action, self)

  claim starts_the_level_asked_for(before, action, self)
  claim changes_choice_only_if_asked(before, action, self)
  claim follows_runs_of_digits(before, action, self)
  claim keeps_the_puzzle_that_is_left(before, action, self)
  claim goes_back_to_what_was_kept(before, action, self)

  claim seats_any_guest_who_suits(before, action, self)
  claim guessing_seats_nobody(before, action, self)
  claim records_each_change(before, action, self)
  claim undoes_one_change(before, action, self)
  claim redoes_one_change(before, action, self)
  claim leaving_writes_nothing(before, action, self)
  claim other_actions_leave_the_work(before, action, self)

  claim hint_ends_with_its_seating(before, self)
  claim answer_follows_the_nudge(before, action, self)

  was_in_digit_run = replace(edit @is_in_digit_run, false)

  // Every action ends these notes. A question is among them, so that a later key can't answer it by
  // accident. Only Enter puts it back, if it's waiting for y.
  question = @question()
  if @message is :confirming(_) | :unsuitable(_, _) | :occupied(_) | :returned | :nothing_kept {
    @message = :usual
  }

  // A u that's held past the blank tree leaves up the note about U.
  if @message is :undone(_) | :redone(_) and action is not :undo | :redo { @message = :usual }

  match action {
    :move(direction) => @move(direction)
    :seat(guest) => @seat(guest)
    :pencil(guest) => @pencil(guest)
    :clear => @write(:clear(@current.cursor))
    :undo => if @current.undo() is some(change) { @message = :undone(change) }
    :redo => if @current.redo() is some(change) { @message = :redone(change) }
    :next_remark => @select_remark(1)
    :previous_remark => @select_remark(-1)
    :toggle_light => @set_light(
      if @light?.chair == @current.cursor {
        none
      } else {
        Light { ..@light_or_new(), chair: @current.cursor }
      }
    )
    :reverse_light => @set_light(@light_or_new().reversed())
    :next_term => @set_light(@light_or_new().with_other_term(@current.puzzle.party.tree, 1))
    :previous_term => @set_light(@light_or_new().with_other_term(@current.puzzle.party.tree, -1))
    :hint(page_count) => @hint(page_count)
    :toggle_help => @is_help_open = not @is_help_open
    :open_chooser => @chooser = Chooser { draft: @current.choice }
    :pick(pattern) => if edit @chooser is some(open) {
      open.refused = if open.draft.toggle(pattern) { none } else { pattern }
    }
    :close_chooser => @chooser = none
    :leave(departure) => @ask_or_leave(departure, was_in_digit_run)
    :go_back => @go_back()
    :confirm => match question {
      some(departure) if departure.needs_yes() => @message = :confirming(departure)
      some(departure) => @leave(departure)
      none => if @is_solved() { @ask_or_leave(:next_level, was_in_digit_run) }
    }
    :say_yes => if question is some(departure) and departure.needs_yes() { @leave(departure) }
    :dismiss => @dismiss()
  }
}

// A key that has no action still ends a run of digits.
pub fn Game.ignore_key(edit self) {
  claim identical(self, Game { ..old self, is_in_digit_run: false })

  @is_in_digit_run = false
}

// Left and right follow the chairs' numbers. Up and down go to the nearest chair in that row.
fn Game.move(edit self, direction: Direction) {
  chairs = @current.puzzle.party.tree.chairs
  here = chairs[@current.cursor]
  @current.cursor = match direction {
    :left => (@current.cursor - 1).floor_mod(chairs.size)
    :right => (@current.cursor + 1) % chairs.size
    :up | :down => {
      generation = here.generation + if direction is :up { -1 } else { 1 }
      row = @current.puzzle.party.tree.chairs_where(chair => chairs[chair].generation == generation)
      row.min_by(chair => (chairs[chair].column - here.column).abs()) else @current.cursor
    }
  }
}

fn Game.seat(edit self, guest: GuestId) {
  if @is_solved() { return }
  if @current.suits_cursor(guest) {
    @write(:seat(guest, @current.cursor))
  } else {
    @message = :unsuitable(guest, @current.cursor)
  }
}

fn Game.pencil(edit self, guest: GuestId) {
  if @is_solved() { return }
  if not @current.suits_cursor(guest) {
    @message = :unsuitable(guest, @current.cursor)
  } else if @current.board.occupant(@current.cursor) is some(sitter) {
    @message = :occupied(sitter)
  } else {
    guess = Guess { guest, chair: @current.cursor }
    @write(if @current.board.guesses.has(guess) { :rub_out(guess) } else { :pencil(guess) })
  }
}

fn Game.write(edit self, change: Change) {
  proved require if change is :seat(guest, chair) {
    chair == @current.cursor and @current.suits_cursor(guest)
  }

  if not @current.write(change) { return }
  proof a_wrong_seating_shows(@current.board, @current.puzzle)
  @message = if @current.is_solved() {
    :solved
  } else if @current.board.seats.has(none) {
    :usual
  } else {
    :misseated
  }
}

fn Game.select_remark(edit self, offset: Int) {
  @current.selected_remark =
    (@current.selected_remark + offset).floor_mod(@current.puzzle.party.remarks.size)
  term = @current.puzzle.party.remarks[@current.selected_remark].term
  @set_light(@light.map(shining => Light { ..shining, term }))
}

// A new light shines the selected remark's term from the cursor. It stays when the cursor leaves.
fn Game.light_or_new(self) -> Light {
  @light else Light {
    chair: @current.cursor,
    term: @current.puzzle.party.remarks[@current.selected_remark].term,
  }
}

// The light's note takes the place of any other.
fn Game.set_light(edit self, shining: Light?) {
  @light = shining
  @message = :usual
}

// Puts away the light, and whichever note is showing. That's also how a hint ends, and how a
// question is turned down.
fn Game.dismiss(edit self) {
  @light = none
  @message = :usual
}

// Asking again turns the nudge's pages, and then goes around the answer's. It never seats anyone.
fn Game.hint(edit self, page_count: Size) {
  if @is_solved() { return }
  if @is_hinting() and @hint_page + 1 < page_count {
    @hint_page += 1
    return
  }

  @hint_page = 0
  @light = none
  if @message is :nudge(given) {
    if given.finding is :placed(found) { @current.cursor = found.chairs[0] }
    @message = :answer(given)
  } else if @message is not :answer(_) {
    given = hint.find(@current.puzzle.party, @current.board.seats)
    @current.selected_remark = given.remarks(@current.puzzle.party)[0]
    @message = :nudge(given)
  }
}

pub fn Game.is_hinting(self) -> Bool { @message is :nudge(_) | :answer(_) }

// The departure that the student is being asked about.
pub fn Game.question(self) -> Departure? {
  if @message is :confirming(departure) { departure } else { none }
}

pub fn Game.has_kept_work(self) -> Bool { @kept is some(other) and other.has_unfinished_work() }

// The kept puzzle's work counts too, since quitting loses it, and a puzzle that's left takes its
// place. Going back loses neither, so that never asks.
pub fn Game.asks_before_leaving(self) -> Bool { @current.has_unfinished_work() or @has_kept_work() }

fn Game.ask_or_leave(edit self, departure: Departure, was_in_digit_run: Bool) {
  @chooser = none
  if @asks_before_leaving() {
    @message = :confirming(departure)
    return
  }

  // Digits in a row are likely a slip, such as a chair's number, so they only pass through the
  // puzzles in between.
  is_digit = departure is :jump(_)
  @leave(departure, is_passing: is_digit and was_in_digit_run)
  @is_in_digit_run = is_digit
}

// Keeps the puzzle that was showing, unless the student was only passing through it.
fn Game.leave(edit self, departure: Departure, is_passing: Bool = false) {
  fresh = match departure {
    :quit => {
      @has_quit = true
      return
    }
    :same_level => Attempt.new(edit @rng, @current.level, @current.choice)
    :jump(wanted) => Attempt.new(edit @rng, wanted, @current.choice)
    :next_level => Attempt.new(edit @rng, @current.level.next(), @current.choice)
    :choose(chosen) => Attempt.new(edit @rng, @current.level, chosen)
  }

  @switch_to(fresh, kept: if is_passing { @kept } else { @current })
}

fn Game.go_back(edit self) {
  if @kept is some(other) {
    @switch_to(other, kept: @current)
    @message = if @is_solved() { :solved } else { :returned }
  } else {
    @message = :nothing_kept
  }
}

// No hint, light or question carries over from one puzzle to another.
fn Game.switch_to(edit self, take next: Attempt, take kept: Attempt?) {
  self = Game { rng: @rng, current: next, kept, has_quit: @has_quit }
}
