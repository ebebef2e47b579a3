// A student who has just the screen and the textbook to go on.
import random { Rng }
import ./game { Game }
import ./keyboard { right }
import ./kinship { Pattern }
import ./read_screen {
  SeenGuest, hidden_remark_count, press, read_chart, read_guests, read_note, read_remarks,
}
import ./read_tree { Grid }
import ./textbook { textbook_terms }
import ./tree { Chair }

// The two guests are positions in `Student.guests`.
pub data Clue { speaker: Size, subject: Size, term: Text }

pub data Student {
  chairs: List<Chair>,
  terms: List<List<Text?>>,
  guests: List<SeenGuest>,
  clues: List<Clue> = [],
}

// Reads the tree and the guests, and goes once around the remarks with Tab.
pub fn study(edit played: Game, size: (Int, Int) = (80, 24)) -> Student {
  var grid = press(edit played, "", size)
  chairs = read_chart(grid).chairs
  var student = Student { chairs, terms: textbook_terms(chairs), guests: read_guests(grid) }
  for _ in 0..read_remarks(grid).size + hidden_remark_count(grid) {
    [remark] = read_remarks(grid).filter(shown => shown.is_selected)
      else panic("the selected remark isn't showing")
    student.clues.push(student.clue(remark.speaker, remark.subject, remark.term))
    grid = press(edit played, "\t", size)
  }

  student
}

pub fn Student.guest_named(self, name: Str) -> Size {
  @guests.find_where(guest => guest.name == name) else panic("{name} isn't a guest")
}

pub fn Student.clue(self, speaker: Str, subject: Str, term: Str) -> Clue {
  Clue { speaker: @guest_named(speaker), subject: @guest_named(subject), term }
}

pub fn Student.is_true(self, clue: Clue, from: Size, to: Size) -> Bool {
  @terms[from][to] == clue.term
}

// The chairs for a guest's sex, on their family's side if that's known.
pub fn Student.chairs_for(self, guest: Size) -> List<Size> {
  List.filled_by(@chairs.size, chair => Size(chair)).filter(chair => {
    @chairs[chair].sex == @guests[guest].sex and @patterns_of(guest).has(@chairs[chair].pattern)
  })
}

// The patterns that a guest might speak in.
pub fn Student.patterns_of(self, guest: Size) -> List<Pattern> {
  if @guests[guest].pattern is some(pattern) { return [pattern] }
  Set.of(@chairs.map(chair => chair.pattern)).keys()
}

// Returns every seating that fits, by trial and error. Each lists the guests' chairs.
pub fn Student.seatings(self) -> List<List<Size>> {
  var seats: List<Size?> = @guests.map(_ => none)
  @seatings_from(edit seats)
}

fn Student.seatings_from(self, edit seats: List<Size?>) -> List<List<Size>> {
  standing = List.filled_by(seats.size, guest => Size(guest)).filter(guest => seats[guest] is none)
  next = standing.min_by(guest => @possible_chairs(seats, guest).size)
    else return [seats.filter_map(seat => seat)]

  var found = List<List<Size>>()
  for chair in @possible_chairs(seats, next) {
    seats[next] = chair
    found.append(@seatings_from(edit seats))
  }

  seats[next] = none
  found
}

// The free chairs in which a guest would contradict nobody who is seated.
pub fn Student.possible_chairs(self, seats: [Size?], guest: Size) -> List<Size> {
  @chairs_for(guest).filter(
    chair => not seats.has(chair) and @clues.all(clue => {
      if clue.speaker == guest and seats[clue.subject] is some(to) {
        return @is_true(clue, chair, to)
      }

      if clue.subject == guest and seats[clue.speaker] is some(from) {
        return @is_true(clue, from, chair)
      }

      true
    })
  )
}

// Returns the keys that take the cursor from where the screen shows it to a chair.
pub fn keys_to_reach(grid: Grid, chair: Size) -> Text {
  looks = read_chart(grid).looks
  expect looks.count(look => look.has_cursor) == 1
  cursor = looks.find_where(look => look.has_cursor) else panic("there's no cursor")
  right.repeat((chair - cursor).floor_mod(looks.size))
}

// Moves to a chair and types a guest's initial. Returns the screen.
pub fn Student.seat(
  self,
  edit played: Game,
  guest: Size,
  chair: Size,
  size: (Int, Int) = (80, 24),
) -> Grid {
  arrows = keys_to_reach(press(edit played, "", size), chair)
  press(edit played, arrows + @guests[guest].name.first_bytes(1).lower_ascii(), size)
}

// Returns each guest's chair, by the names that are written on the tree.
pub fn Student.seats_on(self, grid: Grid) -> List<Size?> {
  looks = read_chart(grid).looks
  @guests.map(guest => looks.find_where(look => look.writing == guest.name))
}

// Seats this many guests, about half of them rightly. One may displace another. Returns the screen.
pub fn Student.seat_at_random(
  self,
  edit played: Game,
  edit rng: Rng,
  count: Size,
  size: (Int, Int) = (80, 24),
) -> Grid {
  solution = @seatings()[0]
  for guest in rng.sample(List.filled_by(solution.size, id => Size(id)), count) {
    chairs = @chairs_for(guest)
    chair = if rng.chance(0.5) { solution[guest] } else { chairs[rng.below(chairs.size)] }
    _ = @seat(edit played, guest, chair, size)
  }

  press(edit played, "", size)
}

pub fn chairs_marked(grid: Grid, mark: Char) -> List<Size> {
  read_chart(grid).looks.filter(look => look.mark == mark).map(look => Size(look.number - 1))
}

// Does as the hints say until the puzzle is won. Returns the screen.
pub fn win_by_hints(edit played: Game) -> Grid {
  var grid = press(edit played, "")
  for _ in read_chart(grid).chairs {
    name = read_note(press(edit played, "hhh")).heading.trim_prefix("Hint: ")
    expect name.contains(" belongs in chair ")
    grid = press(edit played, name.first_bytes(1).lower_ascii())
  }

  expect read_note(grid).heading == "♥ Everyone is seated! ♥"
  grid
}
