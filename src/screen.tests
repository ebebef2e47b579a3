// These tests play from the screen alone, and judge it by the textbook.
import random
import ./keyboard { left }
import ./read_screen {
  SeenLight, press, read_chairs, read_chart, read_guests, read_light, read_note, read_remarks,
}
import ./samples { fresh_game, skewed_picks, smallest_window }
import ./student { Student, chairs_marked, keys_to_reach, study }

fn expect_to_win_from_the_screen(take played: Game, size: (Int, Int)) {
  reader = study(edit played, size)
  expect reader.guests.size == reader.chairs.size
  seatings = reader.seatings()
  expect seatings.size == 1
  for guest, chair in seatings[0] {
    grid = reader.seat(edit played, guest, chair, size)
    is_last = guest == reader.guests.size - 1
    expect (read_note(grid).heading == "♥ Everyone is seated! ♥") == is_last
  }
}

test "what's on the screen has exactly one seating, and that one wins" {
  played = fresh_game(each(0..3), each(Level.all))
  expect_to_win_from_the_screen(played, each(smallest_window(played), (80, 24), (132, 43)))
}

test "each chair and each guest is shown with the pattern that they speak" {
  var played = fresh_game(each(3..6), each(Level.all))
  grid = press(edit played, "")
  (told, seen) = (played.current.puzzle.party, read_chart(grid))
  expect seen.chairs.map(chair => chair.pattern) == told.tree.chairs.map(chair => chair.pattern)
  for id, look in seen.looks {
    expect look.color == palette.color_of(seen.chairs[id].pattern)
  }

  listed = read_guests(grid)
  expect listed.map(guest => guest.name).sorted() == told.guests.map(guest => guest.name).sorted()
  for id, guest in told.guests {
    shown = listed.first_where(other => other.name == guest.name) else panic("they're all listed")
    chair = told.tree.chairs[played.current.puzzle.solution[id]]
    expect shown.sex == chair.sex
    expect shown.pattern
      == if played.current.level.hosts is :two_families { chair.pattern } else { none }

    // A color mustn't give away a guest who is hiding their side.
    expect shown.color
      == if played.current.level is :mingling { :usual } else { palette.color_of(chair.pattern) }
  }
}

// Goes once around the remarks, and expects each to show, with the mark that it has earned.
fn expect_true_marks(edit played: Game, reader: Student, size: (Int, Int)) {
  var grid = press(edit played, "", size)
  seats = reader.seats_on(grid)
  for clue in reader.clues {
    [shown] = read_remarks(grid).filter(remark => remark.is_selected)
      else panic("the selected remark isn't showing")
    expect reader.clue(shown.speaker, shown.subject, shown.term) == clue
    expect shown.mark == match (seats[clue.speaker], seats[clue.subject]) {
      (some(from), some(to)) => if reader.is_true(clue, from, to) { '✓' } else { '✗' }
      else => '·'
    }

    grid = press(edit played, "\t", size)
  }
}

fn expect_seating_to_show(take played: Game, seed: Int) {
  var rng = random.new(seed)
  size = each(smallest_window(played), (80, 24))
  reader = study(edit played, size)
  grid = reader.seat_at_random(edit played, edit rng, reader.guests.size - 1, size)
  seats = reader.seats_on(grid)
  for id, guest in played.current.puzzle.party.guests {
    expect seats[reader.guest_named(guest.name)] == played.current.board.seats[id]
  }

  expect read_guests(grid).map(guest => guest.is_struck_out) == seats.map(seat => seat is not none)
  expect read_chart(grid).looks.all(look => look.mark is none)
  expect_true_marks(edit played, reader, size)
}

test "the names, the list of guests and each ✓ or ✗ follow the seating, right or wrong" {
  seed = each(6..12)
  expect_seating_to_show(fresh_game(seed, each(Level.all)), seed)
}

test "in Crow and Omaha, each ✓ or ✗ follows the seating" {
  seed = each(0..4)
  expect_seating_to_show(
    fresh_game(seed, each(Level.family_of_twelve, Level.in_laws), skewed_picks(seed)),
    seed,
  )
}

test "in the smallest window, a long explanation doesn't hide the remark that it's about" {
  var played = fresh_game(29, :mingling), rng = random.new(29)
  reader = study(edit played)
  _ = reader.seat_at_random(edit played, edit rng, 19)
  expect_true_marks(edit played, reader, (60, 20))
}

test "from any chair, the light goes through every term, and stars just those that it means" {
  var played = if each(false, true) {
    fresh_game(12, :crowd, [:crow, :omaha])
  } else {
    fresh_game(12, each(Level.all))
  }

  is_inward = each(false, true)
  reader = study(edit played)
  for chair in 0..reader.chairs.size {
    said = if is_inward { reader.terms.map(row => row[chair]) } else { copy reader.terms[chair] }
    var unseen = Set.of(said.filter_map(term => term))
    arrows = keys_to_reach(press(edit played, "\x1b"), chair)
    _ = press(edit played, if is_inward { "{arrows} /" } else { "{arrows} " })
    while not unseen.is_empty() {
      grid = press(edit played, ".")
      SeenLight { opening, term, ending } = read_light(grid)
      expect unseen.swap_remove(term)

      meant = played.current.puzzle.party.tree.chairs_where(other => said[other] == term)
      expect chairs_marked(grid, '*') == meant and chairs_marked(grid, '@') == [chair]
      expect read_chairs(ending.trim_prefix(if is_inward { " to " } else { " could mean " }))
        == meant
      expect opening.starts_with(
        if is_inward { "Chair {chair + 1} is " } else { "From chair {chair + 1}, " }
      )
    }
  }
}

test "every guess on a chair can be read, even when the chair has room for only four" {
  var played = fresh_game(1, :mingling)
  grid = press(edit played, "{left}ABCELM")
  expect read_chart(grid).looks[19].writing == "abce…"
  expect "{read_note(grid).heading} {read_note(grid).body}".contains("Lena? Mei?)")
}
