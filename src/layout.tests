// Notes and hints have to fit the window, with the whole tree showing above them.
import random
import ./glossary
import ./keyboard { left, right }
import ./kinship { Pattern }
import ./level { Level }
import ./read_screen {
  press, read_chart, read_note, rules, shows, turn_pages, without_spaces, words_on,
}
import ./read_tree { Grid, text_of }
import ./samples { fresh_game, smallest_window }
import ./student { chairs_marked, keys_to_reach, study }

// Expects these screens to have every word of what the game is saying, and the whole tree.
fn expect_whole_note(played: Game, pages: [Grid]) {
  (said, seen) = (commentary.note(played, played.message), pages.map(page => read_note(page)))
  expect without_spaces(seen[seen.size - 1].heading + seen.map(note => note.body).join(""))
    == without_spaces(said.heading + said.offer + said.body)
  for page in pages { expect_whole_tree(played, page) }
}

// Expects every chair to show, and below them, each side's pattern.
fn expect_whole_tree(played: Game, grid: Grid) {
  expect read_chart(grid).chairs.map(chair => chair.pattern)
    == played.current.puzzle.party.tree.chairs.map(chair => chair.pattern)
}

test "no note is cut short, however many guesses or lit chairs it lists" {
  var played = fresh_game(each(1, 29), each(Level.all))
  size = each(smallest_window(played), (80, 24))
  everyone = played.current.puzzle.party.guests.map(guest => guest.name.first_bytes(1)).join("")
  for _ in played.current.puzzle.solution {
    for keys in [everyone, "u", "U", ".", "/", "h", "h", "\x1b", "\t{right}"] {
      pages: List<Grid> = if keys == "h" {
        turn_pages(edit played, size)
      } else {
        [press(edit played, keys, size)]
      }

      expect_whole_note(played, pages)
    }
  }
}

test "the longest question about leaving fits below the tree in the smallest window" {
  var played = fresh_game(29, :mingling)
  guesses = "ABCDEFGIJKLMOPRSTVWYZ"
  _ = press(edit played, "1{guesses}<{guesses}u")
  question = press(edit played, each("n", "q", "0\r"), (60, 20))
  expect read_note(question).body.contains("U could put back. Your unfinished work")
  expect_whole_note(played, [question])
}

// The key that seats the guest whom an answer names.
fn initial_in(heading: Str) -> Text { heading.trim_prefix("Hint: ").first_bytes(1).lower_ascii() }

// Reads a nudge and then its answer, a page at a time, and expects each to say just what it does in
// a large window. Returns the answer's heading.
fn expect_whole_hint(edit played: Game, size: (Int, Int)) -> Text {
  var in_large_window = copy played, heading = ""
  for _ in ["nudge", "answer"] {
    [large] = turn_pages(edit in_large_window, (132, 43)) else panic("it should fit on one page")
    (whole, pages) = (read_note(large), turn_pages(edit played, size))
    expect without_spaces(pages.map(page => read_note(page).body).join(""))
      == without_spaces(whole.body)
    for index, page in pages {
      expect_whole_tree(played, page)
      expect chairs_marked(page, '?') == chairs_marked(large, '?')
        and chairs_marked(page, '*') == chairs_marked(large, '*')
      heading = read_note(page).heading
      if index == pages.size - 1 {
        expect heading == whole.heading
      } else {
        // It has used all of the room below the tree, and doesn't offer the answer yet.
        expect rules(page)[1] == rules(page)[0] + 1
        expect heading == whole.heading.trim_suffix(" (h for the answer)")
      }
    }
  }

  heading
}

test "hints lead through every level at 80 by 24, and show in full below the tree" {
  var played = Game.new(random.new(each(0..4)), each(level.Level.all))
  while not played.is_solved() {
    for _ in 0..2 {
      grid = press(edit played, "h")
      body = commentary.note(played, played.message).body
      expect shows(grid, "'s side: ")
      expect without_spaces(words_on(grid)).contains(without_spaces(body))
    }

    :answer(given) = played.message else panic("the second h gives the answer")
    found = given.deduction() else panic("there are no mistakes")
    _ = press(edit played, "{played.current.puzzle.party.guests[found.guest].key()}")
  }
}

test "in the smallest window, a long hint leaves the tree and both sides' patterns showing" {
  var played = fresh_game(each(76, 29), :mingling)
  for _ in 0..20 {
    heading = expect_whole_hint(edit played, (60, 20))
    _ = press(edit played, initial_in(heading))
  }

  expect played.is_solved()
}

test "with Crow and Omaha together, a hint leaves the tree showing, and can all be read" {
  var played = fresh_game(7, :mingling, [:crow, :omaha])
  expect smallest_window(played) == (60, 20)
  for _ in 0..20 {
    heading = expect_whole_hint(edit played, (60, 20))
    _ = press(edit played, initial_in(heading))
  }

  expect played.is_solved()
}

test "a hint says which page it's on, and keeps its place until it's put away" {
  var played = fresh_game(76, :mingling)
  [first, second] = turn_pages(edit played, (60, 20)) else panic("the nudge has two pages")
  expect text_of(first[19]).starts_with(" Page 1 of 2: h for more  ? help")
  expect text_of(second[19]).starts_with(" Page 2 of 2  ? help")
  expect press(edit played, "??", (60, 20)) == second
  expect press(edit played, "\x1bh", (60, 20)) == first
}

test "a window that's resized in the middle of a hint goes on with it" {
  var played = fresh_game(76, :mingling), in_large_window = fresh_game(76, :mingling)
  _ = press(edit played, "hh", (60, 20))
  _ = press(edit played, "h", (59, 20))
  expect press(edit played, "", (132, 43)) == press(edit in_large_window, "h", (132, 43))
  expect press(edit played, "h", (132, 43)) == press(edit in_large_window, "h", (132, 43))
}

// Most of the draws are of level 8 and the smallest window, where a hint is likeliest not to fit.
test "in any window, a hint leaves the whole tree showing, and all of it can be read" (seed: u32) {
  var rng = random.new(seed)
  var played = fresh_game(seed, level.numbered(min(1 + rng.below(24), 8)))
  (reader, least) = (study(edit played), smallest_window(played))
  for _ in reader.guests {
    size = if rng.chance(0.8) { least } else { (least.0 + rng.below(40), least.1 + rng.below(12)) }
    heading = expect_whole_hint(edit played, size)
    if heading.contains(" belongs in ") {
      _ = press(edit played, initial_in(heading))
    } else {
      _ = press(edit played, "u")
    }

    if rng.chance(0.2) { _ = reader.seat_at_random(edit played, edit rng, 1) }
    if played.is_solved() { return }
  }
}

// The longest explanations are on level 8, where both patterns' are given, and they grow with a
// full chair of guesses and with how the remark's guests are seated.
test "with Crow or Omaha in a pair, the longest notes leave the tree and its patterns showing" {
  picks = each(
    [Pattern.crow, Pattern.omaha],
    [Pattern.hawaiian, Pattern.crow],
    [Pattern.omaha, Pattern.iroquois],
  )
  var played = fresh_game(each(0..8), :mingling, picks)
  (reader, size) = (study(edit played), smallest_window(played))
  everyone = reader.guests.map(guest => guest.name.first_bytes(1)).join("")
  _ = press(edit played, "{left}{left}{everyone}")
  solution = reader.seatings()[0]
  for clue in reader.clues {
    var seated = copy played
    for guest in [clue.speaker, clue.subject] {
      _ = reader.seat(edit seated, guest, solution[guest])
    }

    grid = press(edit seated, keys_to_reach(press(edit seated, ""), played.current.cursor), size)
    expect_whole_note(seated, [grid])
    expect grid.any(row => text_of(row).contains("{reader.guests[clue.subject].name} is my"))
    _ = press(edit played, "\t")
  }
}

// The tree's 8 rows, the patterns, the remark, the heading and the keys leave 8 rows of 20. From 79
// columns, the remarks are in two columns, where one may take a second row.
test "no term's explanation is too long for the smallest window, in any pair of patterns" {
  patterns = [each(Pattern.all), each(Pattern.all)]
  heading = "Chair 20: the groom's mother's brother's daughter ({"Cleo? ".repeat(15)}Dora?)"
  for role in kinship.Role.all {
    explanation = glossary.explain(patterns, :word(role, :female))
    body = "{explanation} As seated, Cleo is Dora's husband's brother's daughter."
    expect wrap_note(Note { heading, body }, 60).body.size <= 8
    expect wrap_note(Note { heading, body }, 79).body.size <= 7
  }
}
