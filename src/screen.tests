// These tests play from the screen alone, and judge it by the textbook.
import random
import ./keyboard { left, right }
import ./kinship { Pattern }
import ./level
import ./read_screen {
  SeenLight, press, read_chairs, read_chart, read_guests, read_light, read_note, read_remarks,
  rules, turn_pages, without_spaces,
}
import ./read_tree { Grid, text_of }
import ./samples { fresh_game, skewed_picks, smallest_window }
import ./student { Student, chairs_marked, keys_to_reach, study }

fn expect_to_win_from_the_screen(take played: Game, size: (Int, Int)) {
  reader = study(edit played, size)
  expect reader.guests.size == reader.chairs.size
  seatings = reader.seatings()
  expect seatings.size == 1
  for guest, chair in seatings[0] {
    grid = reader.seat(edit played, guest, chair, size)
    is_last = guest == reader.guests.size - 1
    expect (read_note(grid).heading == "♥ Everyone is seated! ♥") == is_last
  }
}

test "what's on the screen has exactly one seating, and that one wins" {
  played = fresh_game(each(0..3), each(Level.all))
  expect_to_win_from_the_screen(played, each(smallest_window(played), (80, 24), (132, 43)))
}

test "each chair and each guest is shown with the pattern that they speak" {
  var played = fresh_game(each(3..6), each(Level.all))
  grid = press(edit played, "")
  (told, seen) = (played.current.puzzle.party, read_chart(grid))
  expect seen.chairs.map(chair => chair.pattern) == told.tree.chairs.map(chair => chair.pattern)
  for id, look in seen.looks {
    expect look.color == palette.color_of(seen.chairs[id].pattern)
  }

  listed = read_guests(grid)
  expect listed.map(guest => guest.name).sorted() == told.guests.map(guest => guest.name).sorted()
  for id, guest in told.guests {
    shown = listed.first_where(other => other.name == guest.name) else panic("they're all listed")
    chair = told.tree.chairs[played.current.puzzle.solution[id]]
    expect shown.sex == chair.sex
    expect shown.pattern
      == if played.current.level.hosts is :two_families { chair.pattern } else { none }

    // A color mustn't give away a guest who is hiding their side.
    expect shown.color
      == if played.current.level is :mingling { :usual } else { palette.color_of(chair.pattern) }
  }
}

// Goes once around the remarks, and expects each to show, with the mark that it has earned.
fn expect_true_marks(edit played: Game, reader: Student, size: (Int, Int)) {
  var grid = press(edit played, "", size)
  seats = reader.seats_on(grid)
  for clue in reader.clues {
    [shown] = read_remarks(grid).filter(remark => remark.is_selected)
      else panic("the selected remark isn't showing")
    expect reader.clue(shown.speaker, shown.subject, shown.term) == clue
    expect shown.mark == match (seats[clue.speaker], seats[clue.subject]) {
      (some(from), some(to)) => if reader.is_true(clue, from, to) { '✓' } else { '✗' }
      else => '·'
    }

    grid = press(edit played, "\t", size)
  }
}

fn expect_seating_to_show(take played: Game, seed: Int) {
  var rng = random.new(seed)
  size = each(smallest_window(played), (80, 24))
  reader = study(edit played, size)
  grid = reader.seat_at_random(edit played, edit rng, reader.guests.size - 1, size)
  seats = reader.seats_on(grid)
  for id, guest in played.current.puzzle.party.guests {
    expect seats[reader.guest_named(guest.name)] == played.current.board.seats[id]
  }

  expect read_guests(grid).map(guest => guest.is_struck_out) == seats.map(seat => seat is not none)
  expect read_chart(grid).looks.all(look => look.mark is none)
  expect_true_marks(edit played, reader, size)
}

test "the names, the list of guests and each ✓ or ✗ follow the seating, right or wrong" {
  seed = each(6..12)
  expect_seating_to_show(fresh_game(seed, each(Level.all)), seed)
}

test "in Crow and Omaha, each ✓ or ✗ follows the seating" {
  seed = each(0..4)
  expect_seating_to_show(
    fresh_game(seed, each(Level.iroquois, Level.in_laws), skewed_picks(seed)),
    seed,
  )
}

test "in the smallest window, a long explanation doesn't hide the remark that it's about" {
  var played = fresh_game(29, :mingling), rng = random.new(29)
  reader = study(edit played)
  _ = reader.seat_at_random(edit played, edit rng, 19)
  expect_true_marks(edit played, reader, (60, 20))
}

test "from any chair, the light goes through every term, and stars just those that it means" {
  var played = if each(false, true) {
    fresh_game(12, :crowd, [:crow, :omaha])
  } else {
    fresh_game(12, each(Level.all))
  }

  is_inward = each(false, true)
  reader = study(edit played)
  for chair in 0..reader.chairs.size {
    said = if is_inward { reader.terms.map(row => row[chair]) } else { copy reader.terms[chair] }
    var unseen = Set.of(said.filter_map(term => term))
    arrows = keys_to_reach(press(edit played, "\x1b"), chair)
    _ = press(edit played, if is_inward { "{arrows} /" } else { "{arrows} " })
    while not unseen.is_empty() {
      grid = press(edit played, ".")
      SeenLight { opening, term, ending } = read_light(grid)
      expect unseen.swap_remove(term)

      meant = played.current.puzzle.party.tree.chairs_where(other => said[other] == term)
      expect chairs_marked(grid, '*') == meant and chairs_marked(grid, '@') == [chair]
      expect read_chairs(ending.trim_prefix(if is_inward { " to " } else { " could mean " }))
        == meant
      expect opening.starts_with(
        if is_inward { "Chair {chair + 1} is " } else { "From chair {chair + 1}, " }
      )
    }
  }
}

test "every guess on a chair can be read, even when the chair has room for only four" {
  var played = fresh_game(1, :mingling)
  grid = press(edit played, "{left}ABCELM")
  expect read_chart(grid).looks[19].writing == "abce…"
  expect "{read_note(grid).heading} {read_note(grid).body}".contains("Lena? Mei?)")
}

// Expects these screens to have every word of what the game is saying, and the whole tree.
fn expect_whole_note(played: Game, pages: [Grid]) {
  (said, seen) = (commentary.note(played, played.message), pages.map(page => read_note(page)))
  expect without_spaces(seen[seen.size - 1].heading + seen.map(note => note.body).join(""))
    == without_spaces(said.heading + said.offer + said.body)
  for page in pages { expect_whole_tree(played, page) }
}

test "no note is cut short, however many guesses or lit chairs it lists" {
  var played = fresh_game(each(1, 29), each(Level.all))
  size = each(smallest_window(played), (80, 24))
  everyone = played.current.puzzle.party.guests.map(guest => guest.name.first_bytes(1)).join("")
  for _ in played.current.puzzle.solution {
    for keys in [everyone, "u", "U", ".", "/", "h", "h", "\x1b", "\t{right}"] {
      pages: List<Grid> = if keys == "h" {
        turn_pages(edit played, size)
      } else {
        [press(edit played, keys, size)]
      }

      expect_whole_note(played, pages)
    }
  }
}

test "the longest question about leaving fits below the tree in the smallest window" {
  var played = fresh_game(29, :mingling)
  guesses = "ABCDEFGIJKLMOPRSTVWYZ"
  _ = press(edit played, "1{guesses}<{guesses}u")
  question = press(edit played, each("n", "q", "0\r"), (60, 20))
  expect read_note(question).body.contains("U could put back. Your unfinished work")
  expect_whole_note(played, [question])
}

// Expects every chair to show, and below them, each side's pattern.
fn expect_whole_tree(played: Game, grid: Grid) {
  expect read_chart(grid).chairs.map(chair => chair.pattern)
    == played.current.puzzle.party.tree.chairs.map(chair => chair.pattern)
}

// The key that seats the guest whom an answer names.
fn initial_in(heading: Str) -> Text { heading.trim_prefix("Hint: ").first_bytes(1).lower_ascii() }

// Reads a nudge and then its answer, a page at a time, and expects each to say just what it does in
// a large window. Returns the answer's heading.
fn expect_whole_hint(edit played: Game, size: (Int, Int)) -> Text {
  var in_large_window = copy played, heading = ""
  for _ in ["nudge", "answer"] {
    [large] = turn_pages(edit in_large_window, (132, 43)) else panic("it should fit on one page")
    (whole, pages) = (read_note(large), turn_pages(edit played, size))
    expect without_spaces(pages.map(page => read_note(page).body).join(""))
      == without_spaces(whole.body)
    for index, page in pages {
      expect_whole_tree(played, page)
      expect chairs_marked(page, '?') == chairs_marked(large, '?')
        and chairs_marked(page, '*') == chairs_marked(large, '*')
      heading = read_note(page).heading
      if index == pages.size - 1 {
        expect heading == whole.heading
      } else {
        // It has used all of the room below the tree, and doesn't offer the answer yet.
        expect rules(page)[1] == rules(page)[0] + 1
        expect heading == whole.heading.trim_suffix(" (h for the answer)")
      }
    }
  }

  heading
}

test "in the smallest window, a long hint leaves the tree and both sides' patterns showing" {
  var played = fresh_game(each(76, 29), :mingling)
  for _ in 0..20 {
    heading = expect_whole_hint(edit played, (60, 20))
    _ = press(edit played, initial_in(heading))
  }

  expect played.is_solved()
}

test "with Crow and Omaha together, a hint leaves the tree showing, and can all be read" {
  var played = fresh_game(7, :mingling, [:crow, :omaha])
  expect smallest_window(played) == (60, 20)
  for _ in 0..20 {
    heading = expect_whole_hint(edit played, (60, 20))
    _ = press(edit played, initial_in(heading))
  }

  expect played.is_solved()
}

test "a hint says which page it's on, and keeps its place until it's put away" {
  var played = fresh_game(76, :mingling)
  [first, second] = turn_pages(edit played, (60, 20)) else panic("the nudge has two pages")
  expect text_of(first[19]).starts_with(" Page 1 of 2: h for more  ? help")
  expect text_of(second[19]).starts_with(" Page 2 of 2  ? help")
  expect press(edit played, "??", (60, 20)) == second
  expect press(edit played, "\x1bh", (60, 20)) == first
}

test "a window that's resized in the middle of a hint goes on with it" {
  var played = fresh_game(76, :mingling), in_large_window = fresh_game(76, :mingling)
  _ = press(edit played, "hh", (60, 20))
  _ = press(edit played, "h", (59, 20))
  expect press(edit played, "", (132, 43)) == press(edit in_large_window, "h", (132, 43))
  expect press(edit played, "h", (132, 43)) == press(edit in_large_window, "h", (132, 43))
}

// Most of the draws are of level 8 and the smallest window, where a hint is likeliest not to fit.
test "in any window, a hint leaves the whole tree showing, and all of it can be read" (seed: u32) {
  var rng = random.new(seed)
  var played = fresh_game(seed, level.numbered(min(1 + rng.below(24), 8)))
  (reader, least) = (study(edit played), smallest_window(played))
  for _ in reader.guests {
    size = if rng.chance(0.8) { least } else { (least.0 + rng.below(40), least.1 + rng.below(12)) }
    heading = expect_whole_hint(edit played, size)
    if heading.contains(" belongs in ") {
      _ = press(edit played, initial_in(heading))
    } else {
      _ = press(edit played, "u")
    }

    if rng.chance(0.2) { _ = reader.seat_at_random(edit played, edit rng, 1) }
    if played.is_solved() { return }
  }
}

// The longest explanations are on level 8, where both patterns' are given, and they grow with a
// full chair of guesses and with how the remark's guests are seated.
test "with Crow or Omaha in a pair, the longest notes leave the tree and its patterns showing" {
  picks = each(
    [Pattern.crow, Pattern.omaha],
    [Pattern.hawaiian, Pattern.crow],
    [Pattern.omaha, Pattern.iroquois],
  )
  var played = fresh_game(each(0..8), :mingling, picks)
  (reader, size) = (study(edit played), smallest_window(played))
  everyone = reader.guests.map(guest => guest.name.first_bytes(1)).join("")
  _ = press(edit played, "{left}{left}{everyone}")
  solution = reader.seatings()[0]
  for clue in reader.clues {
    var seated = copy played
    for guest in [clue.speaker, clue.subject] {
      _ = reader.seat(edit seated, guest, solution[guest])
    }

    grid = press(edit seated, keys_to_reach(press(edit seated, ""), played.current.cursor), size)
    expect_whole_note(seated, [grid])
    expect grid.any(row => text_of(row).contains("{reader.guests[clue.subject].name} is my"))
    _ = press(edit played, "\t")
  }
}
