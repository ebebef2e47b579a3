// What a window that's too small says about the ways out of it.
import ./read_screen { press, shows, words_on, writing_on }
import ./samples { fresh_game, winning_keys }

test "the request for room says that < goes back, and that Ctrl-C would lose the work" {
  var played = fresh_game(1, :household)
  expect words_on(press(edit played, "b8\r", (60, 20)))
    == "This tree needs a window of 66 columns by 20 rows. Make it larger, or press < to go back "
      + "to the puzzle that you last left. Ctrl-C quits, and loses your unfinished work."
  expect writing_on(press(edit played, "<", (60, 20))) == ["Bea", "", "", "", ""]
}

test "with nothing kept and nothing to lose, the request for room speaks of neither" {
  var played = fresh_game(1, :mingling)
  expect words_on(press(edit played, "", (60, 20)))
    == "This tree needs a window of 78 columns by 20 rows. Make it larger, or press Ctrl-C to quit."
}

// Each puzzle is blank, seated, undone or solved, and there may be a question or a chooser up.
test "the request for room offers < just when it works, and warns just when there's work to lose" {
  var played = fresh_game(1, :household)
  work = each("", "b", "bu", winning_keys)
  leaving = each("", "n\r", "n\rt", "n\rtu", "n\r<", "n\rt<")
  _ = press(edit played, work + leaving)
  has_work = work is "b" | "bu" or leaving.contains("t")
  covering = each("", "0", if has_work { "q" } else { "h" })
  _ = press(edit played, covering)

  size = each((59, 24), (80, 19), (20, 15))
  request = words_on(press(edit played, "", size))
  expect request.contains("Ctrl-C") and request.contains("loses your unfinished work") == has_work
  expect request.contains("<") == (leaving != "")

  before = played
  _ = press(edit played, "<", size)
  expect request.contains("press < to go back") == (played.current.puzzle != before.current.puzzle)

  // An open chooser holds < up, so the request has to say what comes first.
  if covering == "0" and leaving != "" {
    expect request.contains("Make it larger. Then Esc closes the chooser, and < goes back")
    expect not shows(press(edit played, "\x1b<"), "Choose")
    expect played.current == before.kept
  }
}
