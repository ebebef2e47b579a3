// The guests' remarks, set in columns. If they don't all fit, it shows the selected one's page.
import extra/tui { Frame, Run, Style }
import ./game { Game }
import ./palette
import ./party { Guest, Remark }

// The width that a column needs for all but the longest Sudanese terms.
const usual_column_width = 39
const max_column_count = 3

// The room before a remark, for the mark that says whether it holds.
const mark_width = 2

type Entry { verdict: Bool?, rows: List<List<Run>> }

pub type RemarkList { entries: List<Entry>, selected: Size, column_count: Int, column_width: Int }

pub fn RemarkList.new(played: Game, width: Int) -> RemarkList {
  told = played.current.puzzle.party
  lines = List.filled_by(
    told.remarks.size,
    index => remark_runs(told.guests, told.remarks[index], index == played.current.selected_remark),
  )
  widest = lines.map(runs => tui.row_width(runs)).max() else panic("a puzzle has remarks")
  unwrapped_count = min(width / (mark_width + widest + 2), max_column_count)
  column_count = max(unwrapped_count, if width >= 2 * usual_column_width { 2 } else { 1 })
  column_width = width / column_count
  entries = List.filled_by(lines.size, index => Entry {
    verdict: told.verdict(told.remarks[index], played.current.board.seats),
    rows: tui.wrap(lines[index], column_width - mark_width - 1),
  })

  RemarkList { entries, selected: played.current.selected_remark, column_count, column_width }
}

fn remark_runs(guests: [Guest], remark: Remark, is_selected: Bool) -> List<Run> {
  runs: List<Run> = [
    guest_run(guests[remark.speaker]),
    Run { text: ": " },
    guest_run(guests[remark.subject]),
    Run { text: " is my " },
    Run { text: remark.term.gloss(), style: palette.strong },
  ]

  runs.map(run => Run { ..run, style: Style { ..run.style, reverse: is_selected } })
}

fn guest_run(guest: Guest) -> Run {
  Run {
    text: "{guest.sex.symbol}{guest.name}",
    style: Style { color: palette.color_of(guest.pattern) },
  }
}

// Where an entry starts. Columns are counted on from one page to the next.
data Place { column: Int, row: Int }

fn RemarkList.places(self, height: Int) -> List<Place> {
  var places = List<Place>(), next = Place { column: 0, row: 0 }
  for entry in @entries {
    if next.row > 0 and next.row + entry.rows.size > height {
      next = Place { column: next.column + 1, row: 0 }
    }

    places.push(next)
    next.row += entry.rows.size
  }

  places
}

// The least height at which every remark is on one page.
pub fn RemarkList.full_height(self) -> Int {
  var height = @entries.map(entry => entry.rows.size).max() else panic("a puzzle has remarks")
  while @places(height).any(place => place.column >= @column_count) { height += 1 }
  height
}

pub fn RemarkList.selected_height(self) -> Int { @entries[@selected].rows.size }

// Returns how many remarks it drew. It leaves out one that's too tall for the frame, since a part
// of a term can read as another term.
pub fn RemarkList.draw(self, edit frame: Frame) -> Size {
  if frame.rows == 0 { return 0 }
  places = @places(min(frame.rows, @full_height()))
  page = places[@selected].column / @column_count
  var drawn_count = 0
  for index, entry in @entries {
    place = places[index]
    if place.column / @column_count != page { continue }
    if place.row + entry.rows.size > frame.rows { continue }
    left = place.column % @column_count * @column_width
    (sign, style) = verdict_mark(entry.verdict)
    frame.put(left, place.row, sign, style)
    for offset, runs in entry.rows {
      frame.put_row(left + mark_width + 2 * min(offset, 1), place.row + offset, runs)
    }

    drawn_count += 1
  }

  drawn_count
}

table verdict_mark(verdict: Bool?) -> (Str, Style) {
  none        => ("·", palette.faint)
  some(true)  => ("✓", palette.right)
  some(false) => ("✗", palette.wrong)
}
