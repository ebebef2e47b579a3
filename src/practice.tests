// Playing with a choice of patterns, as it's seen on the screen.
import ./game { Game }
import ./keyboard { every_key, right }
import ./kinship { Pattern }
import ./level { Level }
import ./read_screen {
  picks_on, press, read_chart, read_guests, read_light, read_note, shown_choice, shows, sides,
}
import ./samples { after_seat_and_undo, expect_same_game, fresh_game }
import ./student { Student, chairs_marked, keys_to_reach, study, win_by_hints }
import ./textbook { shortest_path }

test "a choice lasts through n, the digits and a win, and the screen says so" {
  var played = fresh_game(each(0..2), :in_laws, [:omaha, :hawaiian])
  for (keys, guest_count) in [("", 14), ("n", 14), ("7", 18), ("3", 8), ("\r", 10), ("8", 20)] {
    if keys == "\r" {
      expect shown_choice(win_by_hints(edit played)) == "Omaha, Hawaiian"
    }

    grid = press(edit played, keys)
    expect read_guests(grid).size == guest_count and shown_choice(grid) == "Omaha, Hawaiian"
    expect sides(grid) == [:omaha, if guest_count >= 14 { :hawaiian } else { :omaha }]
    expect read_guests(grid).all(guest => guest.pattern is none) == (guest_count is not 14 | 18)
  }
}

test "a single pick is always the bride's, and never the groom's" {
  var played = fresh_game(0, :crowd, [:crow])
  for _ in 0..6 {
    spoken = sides(press(edit played, "n"))
    expect spoken[0] == :crow and spoken[1] != :crow
  }
}

// Two chairs, and the path from the first to the second.
data Pair { from: Size, to: Size, path: Text }

// Returns the first seed's game whose tree has a pair that's wanted.
fn game_with(
  level: Level,
  pattern: Pattern,
  is_wanted: fn(Student, Pair) -> Bool,
) -> (Game, Student, Pair) {
  for seed in 0..100 {
    var played = fresh_game(seed, level, [pattern])
    reader = study(edit played)
    for from in 0..reader.chairs.size {
      for to in 0..reader.chairs.size {
        pair = Pair { from, to, path: shortest_path(reader.chairs, from, to) else continue }
        if is_wanted(reader, pair) { return (played, reader, pair) }
      }
    }
  }

  panic("no seed has such a tree")
}

// Tries each term that the light has from one chair, and returns those that star the other.
fn terms_that_light(take played: Game, from: Size, to: Size) -> List<Text> {
  var grid = press(edit played, "\x1b"), terms = List<Text>()
  _ = press(edit played, keys_to_reach(grid, from))
  for _ in read_chart(grid).chairs {
    grid = press(edit played, ".")
    if chairs_marked(grid, '*').has(to) { terms.push_unique(read_light(grid).term) }
  }

  terms
}

// The first chair that one of these paths leads to.
fn relative_of(reader: Student, chair: Size, paths: [Str]) -> Size? {
  List
    .filled_by(reader.chairs.size, other => Size(other))
    .first_where(
      other => shortest_path(reader.chairs, chair, other) is some(path) and paths.has(path)
    )
}

test "on Crow level 5, a bride's father's sister's son is her father, and she is his daughter" {
  (found, reader, pair) = game_with(:family_of_twelve, :crow, (seen, tie) => {
    tie.path == "FZS"
      and seen.chairs[tie.from].sex is :female
      and relative_of(seen, tie.from, ["H", "W"]) is not none
  })

  expect reader.guests.size == 12 and reader.clues.all(clue => clue.term != "cousin")
  expect terms_that_light(found, pair.from, pair.to) == ["father"]
  expect terms_that_light(found, pair.to, pair.from) == ["daughter"]

  var played = found
  toast = read_note(win_by_hints(edit played)).body
  expect toast.contains("father's sister's ") or toast.contains("mother's brother's ")
}

test "an Omaha mother's brother's daughter is a mother to the newlywed, and nothing to their partner" {
  (found, reader, pair) = game_with(:family_of_ten, :omaha, (seen, tie) => {
    tie.path == "MBD" and relative_of(seen, tie.from, ["H", "W"]) is not none
  })

  partner = relative_of(reader, pair.from, ["H", "W"]) else panic("it's a newlywed")
  expect terms_that_light(found, pair.from, pair.to) == ["mother"]
  expect terms_that_light(found, pair.to, pair.from)
    == [if reader.chairs[pair.from].sex is :female { "daughter" } else { "son" }]
  expect terms_that_light(found, partner, pair.to).is_empty()
}

test "a brother and a sister, and their mother's brother's son" {
  (pattern, expected) =
    each((Pattern.crow, "son nephew father aunt"), (Pattern.omaha, "uncle uncle nephew niece"))
  (found, reader, pair) = game_with(:family_of_twelve, pattern, (seen, tie) => {
    tie.path == "MBS"
      and seen.chairs[tie.from].sex is :male
      and relative_of(seen, tie.from, ["Z"]) is not none
  })

  (brother, cousin) = (pair.from, pair.to)
  sister = relative_of(reader, brother, ["Z"]) else panic("he has one")
  said = [(brother, cousin), (sister, cousin), (cousin, brother), (cousin, sister)].flat_map(
    ((from, to)) => terms_that_light(found, from, to)
  )
  expect said.join(" ") == expected
}

test "with no choice, none is shown, and seed 1's recorded seatings win" {
  (level, pattern, names) = each(
    (Level.household, Pattern.eskimo, "Bea Emil Walt Ravi Olga"),
    (
      Level.family_of_twelve,
      Pattern.iroquois,
      "Bo Ines Seth Mei Omar Dora Tom Paul Vito Zoe Walt Gus",
    ),
  )
  var played = fresh_game(1, level)
  grid =
    press(edit played, names.words().map(name => name.first_bytes(1).lower_ascii()).join(right))
  expect read_note(grid).heading == "♥ Everyone is seated! ♥" and sides(grid) == [pattern, pattern]
  expect read_chart(grid).looks.map(look => look.writing).join(" ") == names
  expect shown_choice(grid) is none
}

test "in the smallest window, the chooser shows the order of picking, and refuses a third" {
  var played = fresh_game(each(0..3), :in_laws)
  refused = press(edit played, "0624", (60, 20))
  expect picks_on(refused) == ["Omaha", "Hawaiian"] and shows(refused, "Iroquois would be a third")
  changed = press(edit played, "65", (60, 20))
  expect picks_on(changed) == ["Hawaiian", "Crow"] and not shows(changed, "third")
  expect shows(changed, "bride Hawaiian, groom Crow.")
  expect sides(press(edit played, "\r", (60, 20))) == [:hawaiian, :crow]
}

test "whatever is typed in the chooser, Esc leaves the game just as it was" {
  var played = after_seat_and_undo()
  _ = press(edit played, "h")
  before = played

  key = each(every_key())
  if key is "\r" | "\n" | "\x1b" { return }  // These leave the chooser.
  _ = press(edit played, "05{key}")
  expect played.current.board == before.current.board
  expect picks_on(press(edit played, key)) == ["Crow"]
  _ = press(edit played, "\x1b")
  expect_same_game(played, before)
}

test "the last toast mentions 0, and after a win the chooser stays on its level" {
  var played = fresh_game(1, each(Level.household, Level.mingling))
  level = played.current.level
  won = win_by_hints(edit played)
  expect read_note(won).body.contains("or 0 to choose") == (level is :mingling)
  expect press(edit played, "06\x1b") == won
  expect shows(press(edit played, "06\r"), "Level {level.number()} of 8 · 0 of")
}
