import ./samples { sample_game, sample_solution, seat_at }

fn after(actions: [Action]) -> Game {
  var played = sample_game()
  for action in actions { played.act(action) }
  played
}

test "the arrows move between chairs" {
  expect after([:move(:left)]).current.cursor == 5 and after([:move(:up)]).current.cursor == 0
  expect after([:move(:down)]).current.cursor == 3
  expect after([:move(:left), :move(:up)]).current.cursor == 2
}

test "a guest moves to the cursor, and displaces whoever was there" {
  expect after([:seat(1), :move(:right), :seat(1)]).current.board.seats
    == [none, 1, none, none, none, none]
  expect after([:seat(1), :seat(3)]).current.board.seats == [none, none, none, 0, none, none]
}

test "a woman can't have a man's chair, even in pencil" {
  played = after([each(Action.seat(0), Action.pencil(0))])
  expect played.current.board == sample_game().current.board and played.message == :unsuitable(0, 0)
}

test "guesses toggle, wait under a seated guest, and are rubbed out last" {
  expect after([:pencil(3), :pencil(1), :pencil(5), :pencil(5)]).current.board.guesses_at(0)
    == [1, 3]
  expect after([:pencil(3), :seat(1), :clear]).current.board == after([:pencil(3)]).current.board
  expect after([:pencil(3), :seat(1), :clear, :clear]).current.board == sample_game().current.board
  expect after([:seat(1), :pencil(3)]).message == :occupied(1)
}

test "the right seating wins, stays put and leads to the next level" {
  var played = sample_game()
  for guest, chair in sample_solution {
    expect not played.is_solved()
    seat_at(edit played, guest, chair)
  }

  expect played.is_solved() and played.message == :solved
  played.act(each(Action.clear, Action.undo, Action.redo, Action.seat(1)))
  expect played.is_solved()
  played.act(:confirm)
  expect played.current.level == :in_laws and not played.is_solved()
}

test "leaving asks first, but only if there's work to lose" {
  expect after([:leave(:quit)]).has_quit
  expect not after([:seat(1), :leave(:quit), :leave(:quit)]).has_quit
  expect after([:seat(1), :leave(:quit), :confirm]).has_quit
  expect not after([:seat(1), :leave(:quit), :move(:left), :confirm]).has_quit
  expect after([:seat(1), :leave(:jump(:household)), :confirm]).current.level == :household
}

test "whatever one key does to the work so far, undo or redo restores it" (actions: List<Action>) {
  var played = after([:pencil(1)])
  for drawn in actions {
    action: Action = match drawn {
      :seat(guest) => :seat(guest % 6)
      :pencil(guest) => :pencil(guest % 6)
      other => other
    }

    before = played
    played.act(action)
    if played.has_quit or played.current.puzzle != before.current.puzzle {
      asked = before.question() else panic("it didn't ask")
      expect action == if asked.needs_yes() { :say_yes } else { :confirm }
      return
    }

    if played.is_solved() { return }
    if played.current.board != before.current.board and action is not :undo {
      var undone = copy played
      undone.act(:undo)
      expect undone.current.board == before.current.board
    }

    if played.current.board != before.current.board and action is :undo {
      var redone = copy played
      redone.act(:redo)
      expect redone.current.board == before.current.board
        and redone.current.history == before.current.history
    }
  }
}

test "h goes through the nudge's pages, and then around the answer's" {
  var played = sample_game(), seen = List<(Bool, Size)>()
  for page_count in [1, 2, 2, 3, 3, 3] {
    played.act(:hint(page_count))
    expect played.is_hinting()
    seen.push((played.message is :answer(_), played.hint_page))
  }

  expect seen == [(false, 0), (false, 1), (true, 0), (true, 1), (true, 2), (true, 0)]
}
