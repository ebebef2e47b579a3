// Types at the game, and reads the parts of its screen back. It never looks inside the game.
import extra/term_ui as ui
import extra/tui { Color }
import ./game { Game }
import ./kinship { Pattern, Sex }
import ./phrases { Note }
import ./read_tree { Cell, Grid, SeenTree, cells, read_tree, text_of }
import ./textbook
import ./view

// Returns the screen after these keys are typed.
pub fn press(edit played: Game, keys: Str, size: (Int, Int) = (80, 24)) -> Grid {
  var session = ui.Session.new(size)
  session.send_keys(keys, uses_alt: false)
  cells(session.render((edit provider) => with ui.View = edit provider { view.show(edit played) }))
}

// Presses h, and again for as long as the bottom row says that there's more. Returns each screen.
pub fn turn_pages(edit played: Game, size: (Int, Int)) -> List<Grid> {
  var pages = List<Grid>()
  loop {
    grid = press(edit played, "h", size)
    pages.push(grid)
    if not text_of(grid[grid.size - 1]).contains("h for more") { return pages }
  }
}

// The rows of the rules that divide the screen. A long note may cover some of them.
pub fn rules(grid: Grid) -> List<Size> {
  List.filled_by(grid.size, row => Size(row)).filter(row => grid[row][0].symbol == '─')
}

pub fn pattern_named(title: Str) -> Pattern {
  Pattern.from_name(title.lower_ascii()) else panic("no pattern is called {title}")
}

// Reads the tree, and gives each chair the pattern that's written below its side of the family.
pub fn read_chart(grid: Grid) -> SeenTree {
  rule = rules(grid)[0]
  var seen = read_tree(copy grid[..rule])
  labels = text_of(grid[rule]).split_text("─").filter(part => not part.is_empty())
  expect labels.size is 1 | 2

  var unlabeled = seen.chairs.size
  for index, label in labels {
    ["The", whose, "side:", title] = label.words().list() else panic("the label is {label}")
    expect whose is "bride's" | "groom's"
    sex: Sex = if whose == "bride's" { :female } else { :male }
    host = seen.newlyweds.first_where(chair => seen.chairs[chair].sex == sex)
      else panic("no couple has a ♥")
    expect seen.chairs[host].born_in is not none
    if labels.size == 2 { expect host == seen.newlyweds[index] }  // It's below its own side.

    for chair in 0..seen.chairs.size {
      path = textbook.shortest_path(seen.chairs, host, chair) else panic("a chair is cut off")
      if labels.size == 2 and (path.starts_with("H") or path.starts_with("W")) { continue }
      seen.chairs[chair].pattern = pattern_named(title)
      unlabeled -= 1
    }
  }

  expect unlabeled == 0
  seen
}

pub fn shows(grid: Grid, text: Str) -> Bool { grid.any(row => text_of(row).contains(text)) }

pub fn is_asking(grid: Grid) -> Bool {
  shows(grid, "Quit?") or shows(grid, "Start another puzzle?")
}

pub fn words_on(grid: Grid) -> Text { unwrap(grid.map(row => text_of(row))) }

pub fn without_spaces(text: Str) -> Text { text.words().list().join("") }

pub fn bottom_row(grid: Grid) -> Text { text_of(grid[grid.size - 1]).trim_end() }

pub fn writing_on(grid: Grid) -> List<Text> { read_chart(grid).looks.map(look => look.writing) }

// The bride's pattern and the groom's. They're the same if one family has come.
pub fn sides(grid: Grid) -> List<Pattern> {
  seen = read_chart(grid)
  seen.newlyweds
    .map(id => seen.chairs[id])
    .sorted_by(chair => Int(chair.sex))
    .map(chair => chair.pattern)
}

pub fn shown_choice(grid: Grid) -> Text? {
  "{(try text_of(grid[grid.size - 1]).cut_text(" Chosen: ").1).cut_text("  ").0}"
}

// `pattern` is none for one who is only listed among the "Guests".
pub data SeenGuest { name: Text, sex: Sex, pattern: Pattern?, is_struck_out: Bool, color: Color }

pub fn read_guests(grid: Grid) -> List<SeenGuest> {
  var guests = List<SeenGuest>(), pattern: Pattern? = none
  for row in grid[rules(grid)[0] + 1..rules(grid)[1]] {
    if text_of(row).cut(':') is (label, some(_)) {
      pattern = if label.trim() == "Guests" { none } else { pattern_named(label.trim()) }
    }

    for column, cell in row {
      if cell.symbol is not '○' | '△' { continue }
      guests.push(SeenGuest {
        name: text_of(row[column + 1..]).cut(' ').0,
        sex: if cell.symbol == '○' { :female } else { :male },
        pattern,
        is_struck_out: cell.style.strike,
        color: cell.style.color,
      })
    }
  }

  guests
}

pub fn guests_on(grid: Grid) -> Text {
  read_guests(grid).map(guest => guest.name).sorted().join(" ")
}

pub data SeenRemark { speaker: Text, subject: Text, term: Text, mark: Char, is_selected: Bool }

fn is_mark(cell: Cell) -> Bool { cell.symbol is '·' | '✓' | '✗' }

// Reads the page of remarks that's showing, down each column in turn.
pub fn read_remarks(grid: Grid) -> List<SeenRemark> {
  [_, top, bottom] = rules(grid) else panic("the remarks are covered")
  remarks_in(grid[top + 1..bottom], grid[0].size)
}

pub fn remarks_in(rows: [List<Cell>], width: Size) -> List<SeenRemark> {
  lefts =
    List.filled_by(width, column => column).filter(column => rows.any(row => is_mark(row[column])))

  var remarks = List<SeenRemark>()
  for index, left in lefts {
    right = lefts.get(index + 1) else width
    for start, row in rows {
      if not is_mark(row[left]) { continue }
      end = start
        + 1
        + (rows[start + 1..].find_where(later => is_mark(later[left])) else (rows.size - start - 1))
      said = unwrap(rows[start..end].map(each_row => text_of(each_row[left + 1..right])))
      [speaker, subject, "is", "my", ..] = said.words().list() else panic("a remark is {said}")
      remarks.push(SeenRemark {
        speaker: speaker.trim_prefix("○").trim_prefix("△").trim_suffix(":"),
        subject: subject.trim_prefix("○").trim_prefix("△"),
        term: said.cut_text(" is my ").1 else panic("{said} has no term"),
        mark: row[left].symbol,
        is_selected: row[left + 2].style.reverse,
      })
    }
  }

  remarks
}

// The number of remarks that the screen says are out of sight.
pub fn hidden_remark_count(grid: Grid) -> Int {
  count = text_of(grid[rules(grid)[1]]).cut_text("Remarks (").1 else return 0
  count.cut(' ').0.to_int() else panic("the count is {count}")
}

pub fn read_note(grid: Grid) -> Note {
  rule = rules(grid).last() else panic("there's no note")
  Note {
    heading: text_of(grid[rule]).replace("─", "").trim(),
    body: unwrap(grid[rule + 1..grid.size - 1].map(row => text_of(row))),
  }
}

// The light's heading, in three parts: its term, and the words on each side of that.
pub data SeenLight { opening: Text, term: Text, ending: Text }

pub fn read_light(grid: Grid) -> SeenLight {
  heading = read_note(grid).heading
  [opening, term, ending] =
    heading.replace("”", "“").split_text("“").list() else panic("the heading is {heading}")
  SeenLight { opening, term, ending }
}

// Joins wrapped rows into one line. A row may end inside a word such as "son-in-law".
fn unwrap(rows: [Text]) -> Text {
  rows.map(row => row.trim()).join(" ").replace("- ", "-").trim()
}

// Reads "chair 3, 4 or 7", or "nobody", as positions on the tree.
pub fn read_chairs(text: Str) -> List<Size> {
  if text == "nobody" { return [] }
  numbers = text.strip_prefix("chair ") else panic("{text} isn't a list of chairs")
  numbers.replace(" or ", ", ").split_text(", ").map(number => {
    Size((number.to_int() else panic("{number} isn't a chair")) - 1)
  })
}

// Reads the order of picking off the chooser, which has to show all six patterns by their numbers.
pub fn picks_on(grid: Grid) -> List<Text> {
  lines = grid.map(row => "{text_of(row).replace("│", "").trim()}")
  expect lines.all(line => not line.contains("…"))
  var picks = List<(Text, Text)>()
  for index, title in ["Eskimo", "Hawaiian", "Sudanese", "Iroquois", "Crow", "Omaha"] {
    label = "{index + 1}  {title}"
    at = lines.find_where(line => line.starts_with(label)) else panic("{title} isn't listed")
    expect lines[at + 1].words().count() >= 5
    rank = lines[at].trim_prefix(label).trim()
    if not rank.is_empty() { picks.push((rank, title)) }
  }

  picks.sort()
  expect picks.map(((rank, _)) => rank).join(" ") == ["", "first", "first second"][picks.size]
  picks.map(((_, title)) => title)
}
