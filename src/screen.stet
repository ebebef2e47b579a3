// Paints the playing screen. From the top, it has the tree, the guests, the remarks, a note and the
// keys. The layout gives each its own rows, so they can be painted in any order.
import extra/tui { Frame, Run, Style }
import ./bottom_row
import ./commentary
import ./diagram { Look, Mark }
import ./family
import ./game { Game }
import ./layout { Layout, Page }
import ./level { Level }
import ./palette

pub fn draw(edit frame: Frame, played: Game) {
  if not layout.has_room(played, frame.columns, frame.rows) {
    return draw_request_for_room(edit frame, played)
  }

  parts = Layout.new(played, frame.columns, frame.rows)
  draw_tree(edit frame, played, parts.tree_rows)
  draw_sides_rule(edit frame, played, parts.sides_rule)
  put_rows(edit frame, parts.sides_rule + 1, parts.guests)
  draw_remarks(edit frame, played, parts)
  draw_note(edit frame, parts.pages[parts.page], parts.note_rule)
  bottom_row.draw(edit frame, played, parts.page, parts.pages.size)
}

fn draw_request_for_room(edit frame: Frame, played: Game) {
  request = "This tree needs a window of {layout.needed_columns(played)} columns "
    + "by {layout.min_rows} rows. {commentary.ways_out(played)}"
  put_rows(edit frame, 0, layout.wrap_text(request, frame.columns))
}

fn draw_tree(edit frame: Frame, played: Game, rows: Int) {
  var tree_frame = Frame.new((frame.columns, rows))
  diagram.draw(edit tree_frame, played.current.puzzle.party.tree, looks(played))
  frame.put_frame(0, 0, tree_frame)
}

fn looks(played: Game) -> List<Look> {
  guests = played.current.puzzle.party.guests
  marked = marks(played)
  List.filled_by(marked.size, chair => Look {
    name: played.current.board.occupant(chair).map(guest => guests[guest].name),
    guesses: played.current.board.guesses_at(chair).map(guest => "{guests[guest].key()}").join(""),
    mark: marked[chair],
    has_cursor: chair == played.current.cursor,
  })
}

fn marks(played: Game) -> List<Mark> {
  drawn = played.current.puzzle.party.tree
  var marked = List.filled(drawn.chairs.size, Mark.plain)
  if played.light is some(shining) {
    marked[shining.chair] = :source
    for chair in shining.lit_chairs(drawn) { marked[chair] = :lit }
  }

  if played.message is :answer(given) and given.deduction() is some(found) {
    for chair in found.chairs { marked[chair] = :lit }
  }

  if played.message is :nudge(given) | :answer(given) {
    for guest in given.doubted {
      chair = played.current.board.seats[guest] else panic("a change to the board ends a hint")
      marked[chair] = :doubted
    }
  }

  marked
}

// Labels each family below its own side of the tree.
fn draw_sides_rule(edit frame: Frame, played: Game, row: Int) {
  drawn = played.current.puzzle.party.tree
  draw_rule(edit frame, row, "")
  hosts = family.hosts(drawn)
  for index, host in hosts {
    chair = drawn.chairs[host]
    label = " The {commentary.newlywed_title(chair.sex)}'s side: {chair.pattern.title} "
    middle = frame.columns * (2 * index + 1) / (2 * hosts.size)
    frame.put(middle - label.size / 2, row, label, Style {
      color: palette.color_of(chair.pattern),
      bold: true,
    })
  }
}

fn draw_remarks(edit frame: Frame, played: Game, parts: Layout) {
  var list_frame = Frame.new((frame.columns - 1, parts.remark_rows))
  shown = parts.remarks.draw(edit list_frame)
  frame.put_frame(1, parts.remarks_top, list_frame)
  if parts.remarks_rule is some(row) { draw_remarks_rule(edit frame, played, row, shown) }
}

// Counts the remarks that aren't shown, and gives the student's progress.
fn draw_remarks_rule(edit frame: Frame, played: Game, row: Int, shown: Size) {
  hidden = played.current.puzzle.party.remarks.size - shown
  draw_rule(edit frame, row, if hidden == 0 { "Remarks" } else { "Remarks ({hidden} more: Tab)" })
  seated = played.current.board.seats.count(seat => seat is not none)
  progress = " Level {played.current.level.number()} of {Level.all.size} "
    + "· {seated} of {played.current.board.seats.size} seated "
  frame.put(frame.columns - 2 - tui.display_width(progress), row, progress, Style {})
}

fn draw_note(edit frame: Frame, page: Page, rule: Int) {
  draw_rule(edit frame, rule, page.heading)
  put_rows(edit frame, rule + 1, page.body)
}

fn draw_rule(edit frame: Frame, row: Int, heading: Str) {
  frame.put(0, row, "─".repeat(frame.columns), palette.faint)
  if not heading.is_empty() { frame.put(2, row, " {heading} ", palette.strong) }
}

fn put_rows(edit frame: Frame, top: Int, rows: [List<Run>]) {
  for offset, runs in rows { frame.put_row(1, top + offset, runs) }
}
