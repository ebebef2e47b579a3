// These tests play from the screen alone, and judge it by the textbook.
import ./read_screen { press, read_chart, read_guests, read_note }
import ./student { fresh_game, study }

// The least window that the game will show this puzzle in.
fn smallest_window(played: Game) -> (Int, Int) {
  (max(diagram.min_columns(played.puzzle.party.tree), 60), 20)
}

fn expect_to_win_from_the_screen(take played: Game, size: (Int, Int)) {
  reader = study(edit played, size)
  expect reader.guests.size == reader.chairs.size
  seatings = reader.seatings()
  expect seatings.size == 1
  for guest, chair in seatings[0] {
    grid = reader.seat(edit played, guest, chair, size)
    is_last = guest == reader.guests.size - 1
    expect (read_note(grid).heading == "♥ Everyone is seated! ♥") == is_last
  }
}

test "what's on the screen has exactly one seating, and that one wins" {
  played = fresh_game(each(0..3), each(Level.all))
  expect_to_win_from_the_screen(played, each(smallest_window(played), (80, 24), (132, 43)))
}

test "each chair and each guest is shown with the pattern that they speak" {
  var played = fresh_game(each(3..6), each(Level.all))
  grid = press(edit played, "")
  (told, seen) = (played.puzzle.party, read_chart(grid))
  expect seen.chairs.map(chair => chair.pattern) == told.tree.chairs.map(chair => chair.pattern)
  for id, look in seen.looks {
    expect look.color == palette.color_of(seen.chairs[id].pattern)
  }

  listed = read_guests(grid)
  expect listed.map(guest => guest.name).sorted() == told.guests.map(guest => guest.name).sorted()
  for id, guest in told.guests {
    shown = listed.first_where(other => other.name == guest.name) else panic("they're all listed")
    chair = told.tree.chairs[played.puzzle.solution[id]]
    expect shown.sex == chair.sex
    expect shown.pattern == if played.level.hosts is :two_families { chair.pattern } else { none }

    // A color mustn't give away a guest who is hiding their side.
    expect shown.color
      == if played.level is :mingling { :usual } else { palette.color_of(chair.pattern) }
  }
}
