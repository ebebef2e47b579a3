// What a window that's too small says about the ways out of it.
import ./read_screen { press, unwrap, writing_on }
import ./read_tree { Grid, text_of }
import ./student { fresh_game }

fn words_on(grid: Grid) -> Text { unwrap(grid.map(row => text_of(row))) }

test "the request for room says that < goes back, and that Ctrl-C would lose the work" {
  var played = fresh_game(1, :household)
  expect words_on(press(edit played, "b8\r", (60, 20)))
    == "This tree needs a window of 66 columns by 20 rows. Make it larger, or press < to go back "
      + "to the puzzle that you last left. Ctrl-C quits, and loses your unfinished work."
  expect writing_on(press(edit played, "<", (60, 20))) == ["Bea", "", "", "", ""]
}

test "with nothing kept and nothing to lose, the request for room speaks of neither" {
  var played = fresh_game(1, :mingling)
  expect words_on(press(edit played, "", (60, 20)))
    == "This tree needs a window of 78 columns by 20 rows. Make it larger, or press Ctrl-C to quit."
}
