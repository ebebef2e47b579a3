// The question before work is left behind, and what each key does while it shows.
import ./game { Game }
import ./keyboard { backspace, every_key, left, right }
import ./read_screen {
  guests_on, is_asking, picks_on, press, read_guests, read_note, shown_choice, shows, sides,
  writing_on,
}
import ./samples { after_seat_and_undo, after_three_changes, fresh_game, sample_game, winning_keys }

const go_ahead = "Press Enter to go ahead, or Esc to stay."
const go_ahead_or_back = "Press y to go ahead, Esc to stay, or < to return to that puzzle."
const kept_is_lost = "Your unfinished work on the puzzle that you last left will be lost."

// When the game asks, and what it says is at stake.

test "a digit goes to a level, and asks first if there's work to lose" {
  var played = sample_game()
  (keys, text) =
    each(("3", "Level 3 of 8"), ("b3", "< will bring this seating back"), ("b3\r", "Level 3 of 8"))
  expect shows(press(edit played, keys), text)
}

test "a tree that x has cleared is asked about, since u can put its guest back" {
  var played = fresh_game(1, :household)
  asked = press(edit played, "bxq")
  expect writing_on(asked) == ["", "", "", "", ""] and read_note(asked).heading == "Quit?"
  undone = press(edit played, "\x1bu")
  expect writing_on(undone) == ["Bea", "", "", "", ""]
  expect read_note(undone).heading == "Undone: clearing chair 1"
}

test "leaving a blank tree asks about undone work, and the next puzzle has none to redo" {
  var played = after_three_changes()
  expect shows(press(edit played, "uuu" + each("q", "n", "2")), "all that U could put back")
  expect writing_on(press(edit played, "\x1bn\rU")) == ["", "", "", "", ""]
}

test "the question only says that a seating will be lost if < won't bring it back" {
  var played = fresh_game(1, :household)
  (keys, body) = each(
    ("b" + each("n", "2"), "< will bring this seating back. {go_ahead}"),
    ("b05\r", "< will bring this seating back. Press y to go ahead, or Esc to stay."),
    ("bq", "This seating will be lost. {go_ahead}"),
    ("bn\rtn", "< will bring this seating back. {kept_is_lost} {go_ahead}"),
    ("bn\rt05\r", "< will bring this seating back. {kept_is_lost} {go_ahead_or_back}"),
    ("bn\rtq", "This seating will be lost. {kept_is_lost} {go_ahead}"),
  )
  expect read_note(press(edit played, keys)).body == body
}

test "a blank tree asks before it drops the kept puzzle's work, even work that's been undone" {
  var played = fresh_game(1, :household)
  _ = press(edit played, each("bn\r", "bun\r", "n<b<"))
  (keys, answers) = each((each("n", "3", "q"), go_ahead), ("05\r", go_ahead_or_back))
  expect read_note(press(edit played, keys)).body == "{kept_is_lost} {answers}"
  expect writing_on(press(edit played, "\x1b<U")) == ["Bea", "", "", "", ""]
}

test "Enter after a win asks about the kept work, and then the solved puzzle is the one that's kept" {
  var played = fresh_game(1, :household)
  won = press(edit played, "{winning_keys}n<")
  _ = press(edit played, "<t<")
  expect read_note(press(edit played, "\r")).body == "{kept_is_lost} {go_ahead_or_back}"
  expect shows(press(edit played, "y"), "Level 2 of 8")
  expect press(edit played, "<") == won
}

test "a kept puzzle that's blank or solved is dropped without a question" {
  var played = fresh_game(1, :household)
  expect shows(press(edit played, each("", winning_keys) + "n3"), "Level 3 of 8")
}

test "the chooser asks before it loses work, and Esc at the question changes nothing" {
  var played = after_seat_and_undo()
  expect read_note(press(edit played, "05xu\r")).heading == "Start another puzzle?"
  grid = press(edit played, "\x1b")
  expect writing_on(grid) == ["Bea", "", "", "", ""] and shown_choice(grid) is none
  expect writing_on(press(edit played, "U")) == ["Bea", "Emil", "", "", ""]
  expect picks_on(press(edit played, "0")) == []

  chosen = press(edit played, "5\ry")
  expect writing_on(chosen) == ["", "", "", "", ""] and shows(chosen, "Level 1 of 8")
  expect sides(chosen) == [:crow, :crow] and shown_choice(chosen) == "Crow"

  expect picks_on(press(edit played, "0")) == ["Crow"]
  expect shows(press(edit played, "5\r"), "on the puzzle that you last left will be lost")
  usual = press(edit played, "y3")
  expect sides(usual) == [:hawaiian, :hawaiian] and read_guests(usual).size == 8
  expect shown_choice(usual) is none
}

test "a digit that raises a question doesn't start a run of digits, even once it's agreed to" {
  var played = fresh_game(1, :household)
  declined = press(edit played, "b12")
  expect not is_asking(declined) and shows(declined, "Level 1 of 8")
  expect writing_on(declined) == ["Bea", "", "", "", ""]

  asked = press(edit played, "3\r4")
  expect is_asking(asked) and shows(asked, "Level 3 of 8")
  expect read_note(asked).body.contains("work on the puzzle that you last left will be lost")
  expect writing_on(press(edit played, "<")) == ["Bea", "", "", "", ""]
}

// What each key does at a question.

test "on a solved tree, Enter leaves its own question up, and y goes ahead" {
  var played = fresh_game(1, :household)
  won = press(edit played, "{winning_keys}\ri<")
  asked = press(edit played, "\r".repeat(5))
  expect writing_on(asked) == writing_on(won) and is_asking(asked) and not shows(asked, "Enter")
  expect read_note(asked).body
    .ends_with("Press y to go ahead, Esc to stay, or < to return to that puzzle.")

  back = press(edit played, "<")
  expect shows(back, "Level 2 of 8 · 1 of") and writing_on(back)[0] == "Ines"
  next = press(edit played, "<\ry")
  expect shows(next, "Level 2 of 8 · 0 of") and guests_on(next) == "Bo Eve Gus Luis Sara Vera Zoe"
}

test "in the chooser, Enter leaves its own question up, and y goes ahead" {
  var played = fresh_game(1, :household)
  expect guests_on(press(edit played, "bn\r")) == "Dora Emil Mei Omar Tom"
  asked = press(edit played, "05\r\r")
  expect guests_on(asked) == "Dora Emil Mei Omar Tom" and is_asking(asked)

  back = press(edit played, "\x1b<")
  expect writing_on(back) == ["Bea", "", "", "", ""] and not shows(back, "Chosen")
  chosen = press(edit played, "05\ry")
  expect writing_on(chosen) == ["", "", "", "", ""]
  expect shows(chosen, "side: Crow") and shows(chosen, "Level 1 of 8")
}

test "n and Enter at “Quit?” don't start another puzzle" {
  var played = fresh_game(1, :household)
  declined = press(edit played, "bn\rqn\r")
  expect not is_asking(declined) and guests_on(declined) == "Dora Emil Mei Omar Tom"
  expect writing_on(press(edit played, "<")) == ["Bea", "", "", "", ""]
  _ = press(edit played, "q\r")
  expect played.has_quit
}

test "y at “Quit?” doesn't seat Yara, and Y doesn't pencil her in" {
  var played = fresh_game(9, :household)
  for keys in ["m{right}{right}zuqy", "qY"] {
    declined = press(edit played, keys)
    expect not played.has_quit and not is_asking(declined)
    expect writing_on(declined) == ["Max", "", "", "", ""]
  }

  expect writing_on(press(edit played, "U")) == ["Max", "", "Zoe", "", ""]
}

test "Backspace at a question clears the cursor's chair, which ends what can be redone" {
  var played = fresh_game(1, :household)
  cleared = press(edit played, "b{right}eu{left}q{backspace}")
  expect not is_asking(cleared) and writing_on(cleared) == ["", "", "", "", ""]
  expect press(edit played, "U") == cleared
  expect writing_on(press(edit played, "u")) == ["Bea", "", "", "", ""]
}

test "a question doesn't come back, or carry over to the other puzzle" {
  var played = fresh_game(1, :household)
  _ = press(edit played, "n<b" + each("q", "n", "05\r") + each("<", "<<"))
  before = played
  expect read_note(press(edit played, "")).heading == "Back to the puzzle that you left"
  _ = press(edit played, each("\r", "y"))
  expect not played.has_quit and played.current == before.current
}

// Each kind of work that there is to lose, on level 1, seed 1: a seat, something to redo, a seat in
// the kept puzzle, one in each, and one that's kept behind a solved tree.
fn each_game_with_work() -> Game {
  var played = fresh_game(1, :household)
  _ = press(edit played, each("b", "bu", "bn\r", "bn\rt", "{winning_keys}\ri<"))
  played
}

// Expects that the game goes on, with the same two puzzles and the same work in them.
fn expect_same_puzzles(played: Game, before: Game) {
  expect not played.has_quit and played.current == before.current and played.kept == before.kept
}

test "repeating the key that raised a question never agrees to it" {
  var before = each_game_with_work(), raising_count = 0
  _ = press(edit before, each("", "05"))
  for key in every_key() {
    var played = copy before
    if not is_asking(press(edit played, key)) { continue }
    raising_count += 1
    for _ in 0..4 {
      _ = press(edit played, key)
      expect_same_puzzles(played, before)
    }
  }

  expect raising_count > 0
}

// Raises each question that this game can ask. Returns whether Enter raised it.
fn raise_each_question(edit played: Game) -> Bool {
  keys = each("q", "n", "2", "05\r", if played.is_solved() { "\r" } else { "0\r" })
  expect is_asking(press(edit played, keys))
  keys.ends_with("\r")
}

test "a question names the one key that goes ahead, which is y if Enter raised it" {
  var asking = each_game_with_work()
  is_from_enter = raise_each_question(edit asking)
  asked = press(edit asking, "")
  expect read_note(asked).body.contains("Press {if is_from_enter { "y" } else { "Enter" }} to go")
  expect shows(asked, "Enter") == not is_from_enter
  if is_from_enter {
    expect shows(asked, "< to return") == shows(asked, "will be lost")
  }

  for key in every_key() {
    var played = copy asking
    grid = press(edit played, key)
    is_enter = key == "\r"
    has_left = played.has_quit or (played.current.puzzle != asking.current.puzzle and key != "<")
    expect has_left == if is_from_enter { key == "y" } else { is_enter }
    if is_from_enter and is_enter { expect grid == asked }
  }
}

test "a letter or a digit turns a question down just as Esc does, and changes neither puzzle" {
  var asking = each_game_with_work()
  _ = press(edit asking, each("", " "))  // Esc puts the light out too.
  before = asking
  is_from_enter = raise_each_question(edit asking)
  var escaped = copy asking
  declined = press(edit escaped, "\x1b")
  expect not is_asking(declined)
  expect_same_puzzles(escaped, before)
  for key in every_key().filter(key => is_letter_or_digit(key)) {
    if is_from_enter and key == "y" { continue }
    var played = copy asking
    grid = press(edit played, key)
    expect_same_puzzles(played, before)
    expect grid == declined
  }
}

test "any other key but Enter does to the puzzles what it would with no question up" {
  before = each_game_with_work()
  var asking = copy before
  _ = raise_each_question(edit asking)
  for key in every_key().filter(key => not is_letter_or_digit(key) and key != "\r") {
    var played = copy asking, unasked = copy before
    _ = press(edit played, key)
    _ = press(edit unasked, key)
    expect_same_puzzles(played, unasked)
    expect played.is_help_open == unasked.is_help_open
  }
}

fn is_letter_or_digit(key: Str) -> Bool {
  key.chars.all(c => c is 'a'..='z' | 'A'..='Z' | '0'..='9' | 'é' | 'Ж')
}
