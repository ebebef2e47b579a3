// Undo and redo, as they're seen on the screen.
import random
import ./keyboard { down, every_key, right }
import ./phrases { Note }
import ./read_screen { press, read_note, shows, writing_on }
import ./samples { after_three_changes, sample_game }

test "U puts back what a held u took, one change at a time" {
  var played = after_three_changes()
  expect writing_on(press(edit played, "uuuuuu")) == ["", "", "", "", ""]
  expect shows(press(edit played, ""), "U puts it back")
  expect writing_on(press(edit played, "U")) == ["Bea", "", "", "", ""]
  expect writing_on(press(edit played, "UUUUU")) == ["Bea", "Emil", "w", "", ""]
  expect shows(press(edit played, ""), "✓ ○Bea: ")
  expect writing_on(press(edit played, "u")) == ["Bea", "Emil", "", "", ""]
}

test "undone work outlasts a question, and all else that doesn't change the tree" {
  var played = after_three_changes()
  expect shows(press(edit played, "uuun"), "Start another puzzle?")
  _ = press(edit played, "\x1b{right}\t hx??")
  expect shows(press(edit played, "{right}{right}e"), "Emil is a man, and chair 1 is for")
  expect writing_on(press(edit played, "UUU")) == ["Bea", "Emil", "w", "", ""]
}

test "a new change ends what can be redone" {
  var played = after_three_changes()
  expect writing_on(press(edit played, "uu{right}r")) == ["Bea", "", "", "Ravi", ""]
  before = press(edit played, "")
  expect press(edit played, "U") == before
  expect writing_on(press(edit played, "uu")) == ["", "", "", "", ""]
}

test "u and U name the change, until the student does something else" {
  (keys, named) = each(
    ("{right}b", "seating Bo in chair 2"),
    ("{right}D", "pencilling Dev in chair 2"),
    ("{right}DD", "rubbing Dev out of chair 2"),
    ("{right}bx", "clearing chair 2"),
  )
  var played = sample_game()
  expect read_note(press(edit played, "{keys}{right}u"))
    == Note { heading: "Undone: {named}", body: "U puts it back." }
  expect read_note(press(edit played, "UU")).heading == "Redone: {named}"
  expect read_note(press(edit played, right)).heading.starts_with("Chair 4: ")
}

test "no one key loses work: the seating stays, or u or U brings it back" {
  var played = sample_game()
  _ = press(edit played, "Db{right}")
  before = played

  key = each(every_key())
  _ = press(edit played, key.repeat(if key is "q" | "n" { 2 } else { 1 }))
  expect not played.has_quit and played.current.puzzle == before.current.puzzle
  if played.current.board != before.current.board {
    _ = press(edit played, if key == "u" { "U" } else { "u" })
  }

  expect played.current.board == before.current.board
}

// A few keys of each kind. Most are u, U or a change, so that they often follow each other.
const editing_keys =
  "u|u|u|U|U|U|b|d|a|B|D|x|{right}|{down}|\t| |h|??|\x1b|\r|q\x1b|n\x1b|05xu\x1b|05\r\x1b"

test "u and U step along the trees that the student has made, and only a change drops any" (
  seed: u32,
) {
  var played = sample_game()
  var rng = random.new(seed)
  var trees = List.filled(1, played.current.board)
  var at = 1
  _ = press(edit played, "b")
  trees.push(played.current.board)
  choices = editing_keys.split('|').list()
  for _ in 0..100 {
    keys = choices[rng.below(choices.size)]
    before = played
    _ = press(edit played, keys)
    expect not played.has_quit and played.current.puzzle == before.current.puzzle
    if keys == "u" {
      at = max(at - 1, 0)
    } else if keys == "U" {
      at = min(at + 1, trees.size - 1)
    } else if played.current.board != before.current.board {
      at += 1
      trees.truncate(at)
      trees.push(played.current.board)
    }

    expect played.current.board == trees[at]
  }
}
