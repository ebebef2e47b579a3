// What `Game.act` is proved to do. Each rule compares the game before an action with the game after
// it. They check the code, so keep them independent of it.
part of game

// Terms that several of the rules share.

// The student has neither quit nor moved on.
spec fn Game.is_same_puzzle(self, before: Game) -> Bool {
  @current.puzzle == before.current.puzzle and @has_quit == before.has_quit
}

spec fn Game.is_untouched(self, before: Game) -> Bool {
  @is_same_puzzle(before)
    and @current.board == before.current.board
    and @current.history == before.current.history
    and @current.future == before.current.future
}

spec fn departure_asked_for(before: Game, action: Action) -> Departure? {
  match (action, before.message) {
    (:leave(departure), _) => departure
    (:confirm | :say_yes, :confirming(departure)) => departure
    (:confirm, _) if before.is_solved() => :next_level
    else => none
  }
}

spec fn agrees_to(asked: Departure, action: Action) -> Bool {
  match asked {
    :quit | :same_level | :jump(_) => action is :confirm
    :next_level | :choose(_) => action is :say_yes
  }
}

spec fn is_agreed(before: Game, action: Action) -> Bool {
  before.message is :confirming(asked) and agrees_to(asked, action)
}

spec fn departure_taken(before: Game, action: Action) -> Departure? {
  if is_agreed(before, action) or not before.asks_before_leaving() {
    departure_asked_for(before, action)
  } else {
    none
  }
}

spec fn is_going_back(before: Game, action: Action) -> Bool {
  action is :go_back and before.kept is not none
}

// The question before leaving.

// Something is written on an unsolved tree, or undo or redo could put something back on it.
spec fn is_worth_keeping(work: Attempt) -> Bool {
  (not work.board.is_blank() or work.history.size > 0 or work.future.size > 0)
    and not work.is_solved()
}

// Unfinished work, in either puzzle, is only left behind by two actions in a row: one to leave, and
// one to agree. Going back only swaps the two.
spec fn leaves_work_only_if_agreed(before: Game, action: Action, after: Game) -> Bool {
  has_work =
    is_worth_keeping(before.current) or (before.kept is some(other) and is_worth_keeping(other))
  if has_work and not is_agreed(before, action) and action is not :go_back {
    after.is_same_puzzle(before) and after.kept == before.kept
  }
}

// A question is about the departure that was just asked for, which hasn't happened yet.
spec fn asks_without_leaving(before: Game, action: Action, after: Game) -> Bool {
  if after.message is :confirming(asked) {
    departure_asked_for(before, action) == asked
      and not is_agreed(before, action)
      and after.is_untouched(before)
  }
}

// Doing the same again never agrees to the question that's showing.
spec fn repeating_never_agrees(action: Action, after: Game) -> Bool {
  if after.message is :confirming(asked) { not agrees_to(asked, action) }
}

// Turning a question down changes neither puzzle, not even a cursor.
spec fn turning_down_changes_nothing(before: Game, action: Action, after: Game) -> Bool {
  if action is :dismiss {
    after.current == before.current
      and after.kept == before.kept
      and after.message is not :confirming(_)
  }
}

// Starting another puzzle, and going back.

// A new choice of patterns stays on the same level.
spec fn starts_the_level_asked_for(before: Game, action: Action, after: Game) -> Bool {
  match departure_taken(before, action) {
    some(:same_level | :choose(_)) => after.current.level == before.current.level
    some(:jump(wanted)) => after.current.level == wanted
    some(:next_level) => after.current.level == before.current.level.next()
    some(:quit) | none => true
  }
}

// Going back aside, the choice only changes when the student asks for another.
spec fn changes_choice_only_if_asked(before: Game, action: Action, after: Game) -> Bool {
  if departure_taken(before, action) is some(:choose(chosen)) {
    after.current.choice == chosen and after.current.board.is_blank()
  } else {
    is_going_back(before, action) or after.current.choice == before.current.choice
  }
}

// A run of digits starts when one leaves without a question, and lasts only while they do.
spec fn follows_runs_of_digits(before: Game, action: Action, after: Game) -> Bool {
  after.is_in_digit_run
    == (action is :leave(:jump(_)) and departure_taken(before, action) is not none)
}

// A puzzle is kept just as it was left, and nothing that's done to the other one changes it. One
// that's only passed in a run of digits doesn't take its place.
spec fn keeps_the_puzzle_that_is_left(before: Game, action: Action, after: Game) -> Bool {
  starts_another = departure_taken(before, action) is some(taken) and taken is not :quit
  is_passed = action is :leave(:jump(_)) and before.is_in_digit_run
  if is_going_back(before, action) or (starts_another and not is_passed) {
    after.kept == before.current
  } else {
    after.kept == before.kept
  }
}

// Going back shows just what was kept, with no question, and uses up none of the fresh puzzles.
spec fn goes_back_to_what_was_kept(before: Game, action: Action, after: Game) -> Bool {
  if action is :go_back {
    after.has_quit == before.has_quit
      and identical(after.rng, before.rng)
      and if before.kept is some(other) {
        after.current == other
          and after.light is none
          and after.message == if other.is_solved() { :solved } else { :returned }
      } else {
        after.current == before.current and after.message is :nothing_kept
      }
  }
}

// Writing on the tree, undo and redo.

// A guest can always be put in a chair that suits them.
spec fn seats_any_guest_who_suits(before: Game, action: Action, after: Game) -> Bool {
  if action is :seat(guest) and not before.is_solved() and before.current.suits_cursor(guest) {
    after.current.board.seats[guest] == before.current.cursor
  }
}

// A guess never seats anyone, or makes them stand.
spec fn guessing_seats_nobody(before: Game, action: Action, after: Game) -> Bool {
  if action is :pencil(_) { after.current.board.seats == before.current.board.seats }
}

// Each change to the tree is recorded, and ends what can be redone.
spec fn records_each_change(before: Game, action: Action, after: Game) -> Bool {
  if action is :seat(_) | :pencil(_) | :clear {
    after.is_untouched(before)
      or (not before.is_solved()
        and after.is_same_puzzle(before)
        and after.current.board != before.current.board
        and after.current.history.last() is some(latest)
        and latest.board == before.current.board
        and after.current.history == before.current.history + [latest]
        and after.current.future.size == 0)
  }
}

// The two have the same work in them, but one change is undone in `earlier` and made in `later`.
spec fn is_one_change_apart(earlier: Game, change: Change, later: Game) -> Bool {
  later.is_same_puzzle(earlier)
    and later.current.history
      == earlier.current.history + [Revision { change, board: earlier.current.board }]
    and earlier.current.future
      == later.current.future + [Revision { change, board: later.current.board }]
}

// Undo takes back just the latest change.
spec fn undoes_one_change(before: Game, action: Action, after: Game) -> Bool {
  if action is :undo {
    if before.is_solved() or before.current.history.size == 0 {
      after.is_untouched(before)
    } else {
      after.message is :undone(change) and is_one_change_apart(after, change, before)
    }
  }
}

// Redo puts back just the change that was last undone.
spec fn redoes_one_change(before: Game, action: Action, after: Game) -> Bool {
  if action is :redo {
    if before.is_solved() or before.current.future.size == 0 {
      after.is_untouched(before)
    } else {
      after.message is :redone(change) and is_one_change_apart(before, change, after)
    }
  }
}

// Asking to leave, or agreeing to, ends with the same work, a blank tree or the end of the game.
spec fn leaving_writes_nothing(before: Game, action: Action, after: Game) -> Bool {
  if action is :leave(_) | :confirm | :say_yes {
    after.is_untouched(before) or after.has_quit or after.current.board.is_blank()
  }
}

// Nothing else changes the tree, so a hint never seats anyone.
spec fn other_actions_leave_the_work(before: Game, action: Action, after: Game) -> Bool {
  action is :seat(_) | :pencil(_) | :clear | :undo | :redo
    or action is :leave(_) | :go_back | :confirm | :say_yes
    or after.is_untouched(before)
}

// Hints.

// A hint never outlasts the seating that it was reasoned from.
spec fn hint_ends_with_its_seating(before: Game, after: Game) -> Bool {
  if after.message is :nudge(_) | :answer(_) {
    after.current.puzzle == before.current.puzzle and after.current.board == before.current.board
  }
}

// The answer only comes after the nudge's last page, and starts on its own first.
spec fn answer_follows_the_nudge(before: Game, action: Action, after: Game) -> Bool {
  if after.message is :answer(_) and before.message is not :answer(_) {
    before.message is :nudge(_)
      and action is :hint(page_count)
      and before.hint_page + 1 >= page_count
      and after.hint_page == 0
  }
}
