// Going back to the puzzle that was last left, as it's seen on the screen.
import random
import ./game { Game }
import ./keyboard { down, every_key, left, right }
import ./level { Level }
import ./read_screen {
  guests_on, press, read_chart, read_guests, read_note, read_remarks, rules, shows, sides,
  writing_on,
}
import ./read_tree { Grid }
import ./samples { fresh_game, winning_keys }
import ./student { chairs_marked, win_by_hints }

const back_heading = "Back to the puzzle that you left"

// The tree, the guests and the remarks.
fn above_note(grid: Grid) -> Grid {
  copy grid[..rules(grid).last() else panic("there's no note")]
}

test "< says so if no puzzle has been left, and then swaps the two" {
  var played = fresh_game(1, :family_of_twelve)
  first = press(edit played, "")
  refused = press(edit played, "<")
  expect read_note(refused).heading == "Nothing to go back to"
  expect above_note(refused) == above_note(first)

  second = press(edit played, "3")
  expect shows(second, "side: Hawaiian") and read_guests(second).size == 8

  back = press(edit played, "<")
  expect above_note(back) == above_note(first) and shows(back, "Level 5 of 8")
  expect read_chart(back).chairs.size == 12 and read_remarks(back).size == 8
  remark = read_remarks(back)[0]
  expect remark.speaker == "Dora" and remark.subject == "Tom" and remark.term == "husband"
  expect read_note(back).heading == back_heading
  expect read_note(back).body.ends_with("< returns to the other one.")
  expect above_note(press(edit played, "<")) == above_note(second)
}

test "the notes about going back last until the next key" {
  var played = fresh_game(1, :household)
  expect read_note(press(edit played, each("<", "n<") + right)).heading.starts_with("Chair 2: ")
}

test "a solved puzzle comes back with its toast, and can't be changed" {
  var played = fresh_game(1, :household)
  won = press(edit played, winning_keys)
  next = press(edit played, each("", "\x1b", "<", " ") + "\r")
  expect shows(next, "Level 2 of 8 · 0 of")
    and guests_on(next) == "Bo Ines Kofi Luis Rosa Wren Yara"

  expect press(edit played, "<") == won and read_note(won).heading == "♥ Everyone is seated! ♥"
  expect read_remarks(won).map(remark => remark.mark) == ['✓', '✓', '✓']
  expect press(edit played, "x") == won and press(edit played, "u") == won
  expect above_note(press(edit played, "<")) == above_note(next)
}

test "each puzzle keeps its own seats, guesses, cursor, undo and redo" {
  var played = fresh_game(1, :household)
  asked = press(edit played, "b{right}{right}W{left}eun")
  expect read_note(asked).heading == "Start another puzzle?"
  _ = press(edit played, "\rt")

  back = press(edit played, "<")
  expect writing_on(back) == ["Bea", "", "w", "", ""] and read_chart(back).looks[1].has_cursor
  expect writing_on(press(edit played, "U")) == ["Bea", "Emil", "w", "", ""]
  expect writing_on(press(edit played, "<")) == ["Tom", "", "", "", ""]
  expect writing_on(press(edit played, "u")) == ["", "", "", "", ""]
  expect writing_on(press(edit played, "<")) == ["Bea", "Emil", "w", "", ""]
  expect writing_on(press(edit played, "uuu")) == ["", "", "", "", ""]
}

test "going back neither replays nor skips a fresh puzzle" {
  var played = fresh_game(1, :household), straight = fresh_game(1, :household)
  expect guests_on(press(edit played, "n")) == "Dora Emil Mei Omar Tom"
  third = press(edit played, "<n")
  expect guests_on(third) == "Emil Fay Gia Mei Zack" and third == press(edit straight, "nn")
  expect guests_on(press(edit played, "<")) == "Bea Emil Olga Ravi Walt"
}

test "n and Enter go on from the level that's showing" {
  var played = fresh_game(1, :household)
  expect shows(press(edit played, "{winning_keys}5<\r"), "Level 2 of 8")
  expect shows(press(edit played, "<n"), "Level 1 of 8 · 0 of")
}

test "Enter after the last level gives another like it, and < brings back the toast" {
  var played = fresh_game(1, :mingling)
  _ = win_by_hints(edit played)
  next = press(edit played, "\r")
  expect shows(next, "Level 8 of 8 · 0 of") and sides(next) == [:eskimo, :hawaiian]
  first = read_remarks(next)[0]
  expect first.speaker == "Bo" and first.subject == "Tess" and first.term == "aunt"
  expect read_note(press(edit played, "<")).body
    .starts_with("So Mei, whom Cleo calls “mother”, is her mother's sister.")
}

test "the chosen remark comes back, but a light or a hint doesn't" {
  var played = fresh_game(1, :family_of_twelve)
  unlit = press(edit played, "\t\t")
  expect chairs_marked(press(edit played, " "), '@') == [0]
  back = press(edit played, "3<")
  expect read_remarks(back)[2].is_selected and above_note(back) == above_note(unlit)
  expect read_chart(back).looks.all(look => look.mark is none)

  nudge = press(edit played, "h")
  expect shows(nudge, "(h for the answer)")
  expect read_note(press(edit played, "<<")).heading == back_heading
  expect press(edit played, "h") == nudge
}

test "< does nothing in the help or the chooser" {
  var played = fresh_game(1, :household)
  _ = press(edit played, "n")
  for opener in ["?", "0"] {
    open = press(edit played, opener)
    _ = press(edit played, "<", each((80, 24), (59, 24)))
    expect press(edit played, "") == open
    expect guests_on(press(edit played, "\x1b")) == "Dora Emil Mei Omar Tom"
  }
}

test "a puzzle comes back with its own choice of patterns, and n goes on in that" {
  var played = fresh_game(1, :family_of_eight)
  _ = press(edit played, "05\r")
  for (keys, is_crow) in [("<", false), ("<", true), ("<n", false), ("05\r<<n", true)] {
    grid = press(edit played, keys)
    expect shows(grid, "Chosen: Crow") == is_crow
    expect shows(grid, if is_crow { "side: Crow" } else { "side: Hawaiian" })
  }
}

test "typing a chair's number, or a digit again, keeps the puzzle that was being studied" {
  var played = fresh_game(1, :family_of_twelve)
  studied = press(edit played, "")
  keys = each("12", "333")
  typed = press(edit played, keys)
  if keys == "12" {
    expect shows(typed, "Level 2 of 8") and guests_on(typed) == "Dora Joel Mei Olga Seth Tom Zoe"
  }

  expect above_note(press(edit played, "<")) == above_note(studied)
  expect above_note(press(edit played, "<")) == above_note(typed)
}

test "a key between two digits, or n twice, keeps the puzzle in between" {
  (level, keys, guests) = each(
    (Level.family_of_twelve, "1{right}2<", "Amir Cal Eve Finn Olga"),
    (Level.household, "nn<", "Dora Emil Mei Omar Tom"),
  )
  var played = fresh_game(1, level)
  back = press(edit played, keys)
  expect shows(back, "Level 1 of 8") and guests_on(back) == guests
}

// The trees that u and U lead through, and the screen that a puzzle was left on.
data Work { screen: Grid, undone: List<List<Text>>, redone: List<List<Text>> }

fn trees_after(take played: Game, key: Str) -> List<List<Text>> {
  var trees = List.filled(1, writing_on(press(edit played, "")))
  loop {
    next = writing_on(press(edit played, key))
    if next == trees.last() { return trees }
    trees.push(next)
  }
}

fn work_in(take played: Game) -> Work {
  screen = above_note(press(edit played, "\x1b"))
  Work { screen, undone: trees_after(played, "u"), redone: trees_after(played, "U") }
}

const playing_keys = "b|e|m|o|t|w|E|M|O|T|x|u|u|U|{right}|{down}|\t| |h|hh|q|n|<|<|<|n\r|2\r|01\ry"

test "whatever is done in between, < brings back the work that was left" (seed: u32) {
  var played = fresh_game(seed, :household), rng = random.new(seed)
  var kept: Work? = none
  choices = playing_keys.split('|').list()
  for _ in 0..40 {
    (keys, before) = (choices[rng.below(choices.size)], played)
    _ = press(edit played, keys)
    if keys == "<" { expect work_in(played) == (kept else work_in(before)) }
    if played.has_quit { return }
    if played.current.puzzle != before.current.puzzle { kept = work_in(before) }
  }
}

// Types each key, and expects that leaving keeps the puzzle that was showing, unless a digit has
// just started it and another follows.
fn expect_right_puzzle_kept(take played: Game, keys: [Str], size: (Int, Int)) {
  var is_from_digit = false
  for key in keys {
    before = played
    _ = press(edit played, key, size)
    has_left = played.current.puzzle != before.current.puzzle
    is_digit = key.to_int() is some(1..=8)
    if has_left and not (is_digit and is_from_digit) {
      expect played.kept == before.current
    } else {
      expect played.kept == before.kept
    }

    is_from_digit = is_digit and has_left
  }
}

test "any key but 1 to 8 ends a run of digits, even one that does nothing" {
  played = fresh_game(1, :household)
  size = each((80, 24), (59, 24))
  for key in every_key() { expect_right_puzzle_kept(played, ["1", key, "1", "2"], size) }
}

const leaving_keys = "1|1|1|2|2|3|9|0|n|\r|\r|y|<|?|\x1b|{right}|E|O|u"

test "whatever is typed, only a run of digits drops the puzzle that was showing" (seed: u32) {
  var rng = random.new(seed)
  choices = leaving_keys.split('|').list()
  keys = List.filled_by(30, _ => choices[rng.below(choices.size)])
  expect_right_puzzle_kept(fresh_game(seed, :household), keys, (80, 24))
}

test "a run of digits uses up the same fresh puzzles as those digits typed apart" {
  var played = fresh_game(1, :household), apart = fresh_game(1, :household)
  digits = each("12", "333", "2141")
  _ = press(edit played, digits)
  _ = press(edit apart, digits.chars.map(digit => "{digit}").join(right))
  expect played.current == apart.current and press(edit played, "n") == press(edit apart, "n")
}
