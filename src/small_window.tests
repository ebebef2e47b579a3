// A window that's too small: what it says about the ways out, and which keys still work in it.
import random
import ./game { Game }
import ./keyboard { right }
import ./level { Level }
import ./read_screen { guests_on, is_asking, picks_on, press, shows, words_on, writing_on }
import ./samples {
  after_seat_and_undo, after_three_changes, expect_same_game, fresh_game, sample_game, winning_keys,
}

test "a window of any size shows the game, or asks for more room" {
  var played = Game.new(random.new(1), each(Level.household, Level.mingling))
  size = (each(1, 59, 60, 77, 78, 80, 133, 400), each(1, 19, 20, 24, 31, 120))
  grid = press(edit played, "", size)
  if size.0 >= 78 and size.1 >= 20 { expect shows(grid, "Remarks") }
  if size.0 == 59 { expect shows(grid, "needs a window") }
}

test "the request for room says that < goes back, and that Ctrl-C would lose the work" {
  var played = fresh_game(1, :household)
  expect words_on(press(edit played, "b8\r", (60, 20)))
    == "This tree needs a window of 66 columns by 20 rows. Make it larger, or press < to go back "
      + "to the puzzle that you last left. Ctrl-C quits, and loses your unfinished work."
  expect writing_on(press(edit played, "<", (60, 20))) == ["Bea", "", "", "", ""]
}

test "with nothing kept and nothing to lose, the request for room speaks of neither" {
  var played = fresh_game(1, :mingling)
  expect words_on(press(edit played, "", (60, 20)))
    == "This tree needs a window of 78 columns by 20 rows. Make it larger, or press Ctrl-C to quit."
}

// Each puzzle is blank, seated, undone or solved, and there may be a question or a chooser up.
test "the request for room offers < just when it works, and warns just when there's work to lose" {
  var played = fresh_game(1, :household)
  work = each("", "b", "bu", winning_keys)
  leaving = each("", "n\r", "n\rt", "n\rtu", "n\r<", "n\rt<")
  _ = press(edit played, work + leaving)
  has_work = work is "b" | "bu" or leaving.contains("t")
  covering = each("", "0", if has_work { "q" } else { "h" })
  _ = press(edit played, covering)

  size = each((59, 24), (80, 19), (20, 15))
  request = words_on(press(edit played, "", size))
  expect request.contains("Ctrl-C") and request.contains("loses your unfinished work") == has_work
  expect request.contains("<") == (leaving != "")

  before = played
  _ = press(edit played, "<", size)
  expect request.contains("press < to go back") == (played.current.puzzle != before.current.puzzle)

  // An open chooser holds < up, so the request has to say what comes first.
  if covering == "0" and leaving != "" {
    expect request.contains("Make it larger. Then Esc closes the chooser, and < goes back")
    expect not shows(press(edit played, "\x1b<"), "Choose")
    expect played.current == before.kept
  }
}

test "a small window has the help, and lets go of a puzzle that has no work in it" {
  var played = sample_game()
  expect shows(press(edit played, "?", (59, 24)), "A caution")
  _ = press(edit played, "?1q", (59, 24))
  expect played.current.level == :household and played.has_quit
}

test "< works in a window that's too small, since the other tree may fit" {
  var played = fresh_game(1, :mingling)
  expect shows(press(edit played, "", (60, 20)), "78 columns")
  small = press(edit played, "1", (60, 20))
  expect shows(small, "Level 1 of 8")
  expect shows(press(edit played, "<", (60, 20)), "78 columns")
  back = press(edit played, "<", (60, 20))
  expect shows(back, "Level 1 of 8") and guests_on(back) == guests_on(small)
}

test "in a window that's too small, 0 and the chooser's keys do nothing" {
  var played = each(after_seat_and_undo(), fresh_game(1, :household), fresh_game(1, :mingling))
  size = each((59, 24), (80, 19), (if played.current.level is :mingling { 60 } else { 1 }, 20))
  closed = played
  _ = press(edit played, "0", size)
  expect_same_game(played, closed)

  _ = press(edit played, "05")
  open = played
  expect not shows(press(edit played, each("5", "6", "\r", "\x1b", "n", "q"), size), "Crow")
  expect picks_on(press(edit played, "")) == ["Crow"]
  expect_same_game(played, open)
}

test "a small window neither asks about a seating nor lets go of it" {
  var played = sample_game()
  _ = press(edit played, "b")
  expect shows(press(edit played, "n", (59, 24)), "needs a window")
  expect shows(press(edit played, "\r", (59, 24)), "needs a window")
  grid = press(edit played, "")
  expect shows(grid, "1 of 6 seated") and not is_asking(grid)
}

test "a small window neither redoes undone work nor lets go of it" {
  var played = after_three_changes()
  _ = press(edit played, "uuu")
  _ = press(edit played, each("U", "q", "n\r", "2"), (59, 24))
  expect not played.has_quit and writing_on(press(edit played, "U")) == ["Bea", "", "", "", ""]
}

test "a small window doesn't let go of the kept puzzle's work" {
  var played = fresh_game(1, :household)
  _ = press(edit played, "bn\r" + each("", "n"))
  _ = press(edit played, each("q", "n", "2") + "\r", (59, 24))
  expect not played.has_quit and writing_on(press(edit played, "<")) == ["Bea", "", "", "", ""]
}

// Enter agrees to the first three of these questions, and y to the last.
test "a question that a small window can't show can't be answered" {
  var played = fresh_game(1, :household)
  asked = press(edit played, each("bq", "bn", "b2", "bn\r05\r"))
  expect is_asking(asked)
  expect shows(press(edit played, each("y", "n", "\r", "\x1b"), (59, 24)), "needs a window")
  expect not played.has_quit and press(edit played, "") == asked
}

type Extent = Int where 1 <= it <= 90

test "no key changes or abandons work that isn't on the screen" (
  columns: Extent,
  rows: Extent,
  choices: List<u8>,
) {
  var played = sample_game()
  _ = press(edit played, "Db{right}du")
  for choice in choices.first_items(20) {
    before = played
    is_in_sight = shows(press(edit played, "", (columns, rows)), " seated ")
    _ = press(edit played, "bdDxuUhnq10?\r\r\r"[choice % 15..][..1], (columns, rows))
    if played.has_quit
        or played.current.puzzle != before.current.puzzle
        or played.current.board != before.current.board {
      expect is_in_sight
    }
  }
}
