import ./read_screen { bottom_row, press, shown_choice }
import ./samples { fresh_game, sample_game }

test "the row of keys fits in 80 columns" {
  var played = sample_game()
  expect bottom_row(press(edit played, "")).contains("h hint  q quit")
}

test "in the smallest window, the bottom row has the first few keys for what's showing" {
  var played = fresh_game(1, :household)
  for (keys, row) in [
    ("", " ? help  ←↑↓→ move  a-z seat  A-Z guess  Tab remark"),
    (" ", " ? help  Space from here  , . other terms  / reverse"),
    ("\x1b05\r", " Chosen: Crow  ? help  a-z seat  Tab remark  Space light"),
  ] {
    expect bottom_row(press(edit played, keys, (60, 20))) == row
  }
}

test "the choice shows beside a hint or the light, and leaves room for the main keys" {
  var played = fresh_game(0, :in_laws, [:sudanese, :iroquois])
  expect bottom_row(press(edit played, "")).ends_with("Space light  h hint")
  for keys in ["", "h", "h", " ", "\x1b"] {
    grid = press(edit played, keys, (60, 20))
    expect shown_choice(grid) == "Sudanese, Iroquois" and bottom_row(grid).contains("? help")
  }
}
