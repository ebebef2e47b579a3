// The question before work is left behind, and what each key does while it shows.
import ./read_screen { guests_on, press, read_note, shows, writing_on }
import ./read_tree { Grid }
import ./samples { winning_keys }
import ./student { fresh_game }

fn is_asking(grid: Grid) -> Bool { shows(grid, "Quit?") or shows(grid, "Start another puzzle?") }

test "on a solved tree, Enter leaves its own question up, and y goes ahead" {
  var played = fresh_game(1, :household)
  won = press(edit played, "{winning_keys}\ri<")
  asked = press(edit played, "\r".repeat(5))
  expect writing_on(asked) == writing_on(won) and is_asking(asked) and not shows(asked, "Enter")
  expect read_note(asked).body
    .ends_with("Press y to go ahead, Esc to stay, or < to return to that puzzle.")

  back = press(edit played, "<")
  expect shows(back, "Level 2 of 8 · 1 of") and writing_on(back)[0] == "Ines"
  next = press(edit played, "<\ry")
  expect shows(next, "Level 2 of 8 · 0 of") and guests_on(next) == "Bo Eve Gus Luis Sara Vera Zoe"
}

test "in the chooser, Enter leaves its own question up, and y goes ahead" {
  var played = fresh_game(1, :household)
  expect guests_on(press(edit played, "bn\r")) == "Dora Emil Mei Omar Tom"
  asked = press(edit played, "05\r\r")
  expect guests_on(asked) == "Dora Emil Mei Omar Tom" and is_asking(asked)

  back = press(edit played, "\x1b<")
  expect writing_on(back) == ["Bea", "", "", "", ""] and not shows(back, "Chosen")
  chosen = press(edit played, "05\ry")
  expect writing_on(chosen) == ["", "", "", "", ""]
  expect shows(chosen, "side: Crow") and shows(chosen, "Level 1 of 8")
}
