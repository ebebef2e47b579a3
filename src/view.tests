// What each key does.
import random
import ./keyboard { backspace, delete, down, left, right, shift_tab, up }
import ./read_screen { bottom_row, press, read_note, shows }
import ./read_tree { Grid, text_of }
import ./samples { fresh_game, sample_game, winning_keys }
import ./student { chairs_marked }

fn screen_after(keys: Str) -> Grid {
  var played = sample_game()
  press(edit played, keys)
}

test "a small letter seats a guest, and a capital pencils one in" {
  expect shows(screen_after("b"), "1 of 6 seated") and shows(screen_after("bx"), "0 of 6 seated")
  expect shows(screen_after("bxu"), "1 of 6 seated")
  expect shows(screen_after("DB"), " bd ") and shows(screen_after("DB"), "(Bo? Dev?)")
  expect screen_after("z9") == screen_after("")
}

test "a remark is ticked or crossed once both of its guests are seated" {
  expect shows(screen_after("b"), "· ○Ada: △Bo is my father")
  expect shows(screen_after("b{right.repeat(4)}a"), "✓ ○Ada: △Bo is my father")
  expect shows(screen_after("b{right.repeat(2)}a"), "✗ ○Ada: △Bo is my father")
}

test "Tab and Shift-Tab choose the remark that's explained" {
  expect shows(screen_after("\t"), "“mother” means")
  expect shows(screen_after(shift_tab), "“wife” means")
}

test "a whole game, from the keyboard" {
  keys = ["b", "d", "c", "e", "a", "f"].join(right)
  expect shows(screen_after(keys), "Everyone is seated!")
  expect shows(screen_after("{keys}\r"), "Level 6 of 8")
}

const readme: Str = embed "../README.md"

test "the README's first puzzle shows and plays as it says" {
  var played = fresh_game(1, :household)
  picture = press(edit played, "").map(row => "{text_of(row).trim_end()}").join("\n")
  expect readme.contains("```\n{picture}\n```")
  expect readme.contains("Type `b`, Right, `e`, Right, `w`, Right, `r`, Right and `o`.")
  expect shows(press(edit played, winning_keys), "Everyone is seated!")
}

test "every guest has a key, and every remark can be read at 80 by 24" {
  var played = Game.new(random.new(each(0..3)), each(level.Level.all))
  told = copy played.current.puzzle.party
  for id, guest in told.guests { expect action_for(played, :char(guest.key())) == :seat(id) }
  for remark in told.remarks {
    (speaker, subject) = (told.guests[remark.speaker], told.guests[remark.subject])
    expect shows(press(edit played, ""), "{speaker.name}: {subject.sex.symbol}{subject.name} is my")
    played.act(:next_remark)
  }
}

// The numbers of the chairs that are starred on the screen.
fn starred(grid: Grid) -> List<Int> { chairs_marked(grid, '*').map(chair => chair + 1) }

test "Space lights up the selected remark's term, and the light stays as the cursor moves" {
  on_bride = right.repeat(4)
  expect shows(screen_after("{on_bride} "), "From chair 5, “father” could mean chair 1 or 2")
  expect starred(screen_after("{on_bride} ")) == [1, 2]
  expect starred(screen_after("{on_bride} {right}")) == [1, 2]
  expect starred(screen_after("{on_bride} \t")) == [3]
  expect starred(screen_after("{on_bride}  ")) == []
  expect shows(screen_after("{on_bride} {right} "), "From chair 6, “father” could mean nobody")
}

test "the light tries other terms, and shines the other way" {
  expect shows(screen_after("."), "From chair 1, “brother” could mean chair 2")
  expect shows(screen_after(","), "From chair 1, “daughter” could mean chair 4 or 5")
  expect screen_after("....") == screen_after(".")
  expect shows(screen_after("/"), "Chair 1 is “father” to chair 4 or 5")
  expect starred(screen_after("/")) == [4, 5]
}

test "the light stays on through u, and a hint puts it out" {
  var played = fresh_game(1, :household)
  undone = press(edit played, "{right}{right}w u")
  expect read_note(undone).heading == "Undone: seating Walt in chair 3"
  expect chairs_marked(undone, '@') == [2]
  expect bottom_row(undone)
    == " ? help  Space from here  , . other terms  / reverse  Tab remark  Esc off"

  hinted = press(edit played, "h")
  expect chairs_marked(hinted, '@') == []
  expect read_note(hinted).heading == "Hint: where can Bea sit? (h for the answer)"
}

test "h nudges, h again shows the chair, and neither seats anyone" {
  expect shows(screen_after("h"), "where can Cleo sit?") and starred(screen_after("h")) == []
  expect starred(screen_after("hh")) == [3] and shows(screen_after("hh"), "0 of 6 seated")
  expect shows(screen_after("hhc"), "1 of 6 seated") and screen_after("hhh") == screen_after("hh")
  expect shows(screen_after("dh"), "?△1")

  // Esc starts the hint over. The answer has moved the cursor, so only the text is the same.
  expect screen_after("hh\x1bh").map(row => text_of(row))
    == screen_after("h").map(row => text_of(row))
}

const all_keys = "abcdefABCDEFhhhxu ,./\t\r\x1b"

test "no run of keys breaks the screen" (choices: List<u8>) {
  var played = sample_game()
  for choice in choices.first_items(60) {
    key = if choice >= 160 { right } else { all_keys[choice % all_keys.size..][..1] }
    expect shows(press(edit played, key), "seated")
  }
}

test "a full tree that's wrong says so" {
  grid = screen_after(["d", "b", "c", "e", "a", "f"].join(right))
  expect shows(grid, "there's muttering") and shows(grid, "✗ △Finn: △Dev is my father-in-law")
}

test "Up, Down and Left move, and Backspace and Delete clear" {
  expect shows(screen_after("{down}\x1b"), "Chair 4:")
  expect shows(screen_after("{down}{up}\x1b"), "Chair 1:")
  expect shows(screen_after("{left}\x1b"), "Chair 6:")
  expect screen_after("b{backspace}") == screen_after("bx")
    and screen_after("b{delete}") == screen_after("bx")
}

test "n gives a fresh puzzle of the same level each time" {
  var played = sample_game(), parties = List.filled(1, played.current.puzzle.party)
  for _ in 0..3 {
    expect shows(press(edit played, "n"), "Level 5 of 8")
    expect not parties.has(played.current.puzzle.party)
    parties.push(played.current.puzzle.party)
  }
}

test "a stray letter after a win leaves the toast up" {
  won = ["b", "d", "c", "e", "a", "f"].join(right)
  expect shows(screen_after(won + each("B", "a")), "Everyone is seated!")
}
