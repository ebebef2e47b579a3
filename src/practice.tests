// Playing with a choice of patterns, as it's seen on the screen.
import ./game { Game }
import ./kinship { Pattern }
import ./level { Level }
import ./read_screen { press, read_chart, read_guests, read_note, read_remarks }
import ./read_tree { Grid, text_of }
import ./student { Student, chairs_marked, fresh_game, keys_to_reach, study }
import ./textbook { shortest_path }

// The bride's pattern and the groom's. They're the same if one family has come.
fn sides(grid: Grid) -> List<Pattern> {
  seen = read_chart(grid)
  seen.newlyweds
    .map(id => seen.chairs[id])
    .sorted_by(chair => Int(chair.sex))
    .map(chair => chair.pattern)
}

fn shown_choice(grid: Grid) -> Text? {
  "{(try text_of(grid[grid.size - 1]).cut_text(" Chosen: ").1).cut_text("  ").0}"
}

// Does as the hints say until the puzzle is won. Returns the screen.
fn follow_hints(edit played: Game) -> Grid {
  var grid = press(edit played, "")
  for _ in read_chart(grid).chairs {
    name = read_note(press(edit played, "hhh")).heading.trim_prefix("Hint: ")
    expect name.contains(" belongs in chair ")
    grid = press(edit played, name.first_bytes(1).lower_ascii())
  }

  expect read_note(grid).heading == "♥ Everyone is seated! ♥"
  grid
}

test "a choice lasts through n, the digits and a win, and the screen says so" {
  var played = fresh_game(each(0..2), :in_laws, [:omaha, :hawaiian])
  for (keys, guest_count) in [("", 14), ("n", 14), ("7", 18), ("3", 8), ("\r", 10), ("8", 20)] {
    if keys == "\r" {
      expect shown_choice(follow_hints(edit played)) == "Omaha, Hawaiian"
    }

    grid = press(edit played, keys)
    expect read_guests(grid).size == guest_count and shown_choice(grid) == "Omaha, Hawaiian"
    expect sides(grid) == [:omaha, if guest_count >= 14 { :hawaiian } else { :omaha }]
    expect read_guests(grid).all(guest => guest.pattern is none) == (guest_count is not 14 | 18)
  }
}

test "a single pick is always the bride's, and never the groom's" {
  var played = fresh_game(0, :crowd, [:crow])
  for _ in 0..6 {
    spoken = sides(press(edit played, "n"))
    expect spoken[0] == :crow and spoken[1] != :crow
  }
}

test "the choice shows beside a hint or the light, and leaves room for the main keys" {
  var played = fresh_game(0, :in_laws, [:sudanese, :iroquois])
  expect text_of(press(edit played, "")[23]).trim().ends_with("Space light  h hint")
  for keys in ["", "h", "h", " ", "\x1b"] {
    grid = press(edit played, keys, (60, 20))
    expect shown_choice(grid) == "Sudanese, Iroquois" and text_of(grid[19]).contains("? help")
  }
}

// Two chairs, and the path from the first to the second.
data Pair { from: Size, to: Size, path: Text }

// Returns the first seed's game whose tree has a pair that's wanted.
fn game_with(
  level: Level,
  pattern: Pattern,
  is_wanted: fn(Student, Pair) -> Bool,
) -> (Game, Student, Pair) {
  for seed in 0..100 {
    var played = fresh_game(seed, level, [pattern])
    reader = study(edit played)
    for from in 0..reader.chairs.size {
      for to in 0..reader.chairs.size {
        pair = Pair { from, to, path: shortest_path(reader.chairs, from, to) else continue }
        if is_wanted(reader, pair) { return (played, reader, pair) }
      }
    }
  }

  panic("no seed has such a tree")
}

// Tries each term that the light has from one chair, and returns those that star the other.
fn terms_that_light(take played: Game, from: Size, to: Size) -> List<Text> {
  var grid = press(edit played, "\x1b"), terms = List<Text>()
  _ = press(edit played, keys_to_reach(grid, from))
  for _ in read_chart(grid).chairs {
    grid = press(edit played, ".")
    term = read_note(grid).heading.replace("”", "“").split_text("“").get(1) else panic("no term")
    if chairs_marked(grid, '*').has(to) { terms.push_unique(term) }
  }

  terms
}

fn spouse_of(reader: Student, chair: Size) -> Size? {
  List
    .filled_by(reader.chairs.size, other => Size(other))
    .first_where(other => shortest_path(reader.chairs, chair, other) is some("H" | "W"))
}

test "on Crow level 5, a bride's father's sister's son is her father, and she is his daughter" {
  (found, reader, pair) = game_with(:iroquois, :crow, (seen, tie) => {
    tie.path == "FZS"
      and seen.chairs[tie.from].sex is :female
      and spouse_of(seen, tie.from) is not none
  })

  expect reader.guests.size == 12 and reader.clues.all(clue => clue.term != "cousin")
  expect terms_that_light(found, pair.from, pair.to) == ["father"]
  expect terms_that_light(found, pair.to, pair.from) == ["daughter"]

  var played = found
  toast = read_note(follow_hints(edit played)).body
  expect toast.contains("father's sister's ") or toast.contains("mother's brother's ")
}

test "an Omaha mother's brother's daughter is a mother to the newlywed, and nothing to their partner" {
  (found, reader, pair) = game_with(:sudanese, :omaha, (seen, tie) => {
    tie.path == "MBD" and spouse_of(seen, tie.from) is not none
  })

  partner = spouse_of(reader, pair.from) else panic("it's a newlywed")
  expect terms_that_light(found, pair.from, pair.to) == ["mother"]
  expect terms_that_light(found, pair.to, pair.from)
    == [if reader.chairs[pair.from].sex is :female { "daughter" } else { "son" }]
  expect terms_that_light(found, partner, pair.to).is_empty()
}

fn sister_of(reader: Student, chair: Size) -> Size? {
  List
    .filled_by(reader.chairs.size, other => Size(other))
    .first_where(other => shortest_path(reader.chairs, chair, other) == "Z")
}

test "a brother and a sister, and their mother's brother's son" {
  (pattern, expected) =
    each((Pattern.crow, "son nephew father aunt"), (Pattern.omaha, "uncle uncle nephew niece"))
  (found, reader, pair) = game_with(:iroquois, pattern, (seen, tie) => {
    tie.path == "MBS"
      and seen.chairs[tie.from].sex is :male
      and sister_of(seen, tie.from) is not none
  })

  (brother, cousin) = (pair.from, pair.to)
  sister = sister_of(reader, brother) else panic("he has one")
  said = [(brother, cousin), (sister, cousin), (cousin, brother), (cousin, sister)].flat_map(
    ((from, to)) => terms_that_light(found, from, to)
  )
  expect said.join(" ") == expected
}

test "with no choice, none is shown, and the old seatings still win" {
  (level, pattern, names) = each(
    (Level.household, Pattern.eskimo, "Bea Emil Walt Ravi Olga"),
    (Level.iroquois, Pattern.iroquois, "Bo Ines Seth Mei Omar Dora Tom Paul Vito Zoe Walt Gus"),
  )
  var played = fresh_game(1, level)
  grid =
    press(edit played, names.words().map(name => name.first_bytes(1).lower_ascii()).join("\x1b[C"))
  expect read_note(grid).heading == "♥ Everyone is seated! ♥" and sides(grid) == [pattern, pattern]
  expect read_chart(grid).looks.map(look => look.writing).join(" ") == names
  expect shown_choice(grid) is none
}
