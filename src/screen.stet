// The playing screen. From the top, it has the tree, the guests, the remarks, a note and the keys.
import extra/tui { Frame, Run, Style }
import ./bottom_row
import ./commentary
import ./diagram { Look, Mark }
import ./family
import ./game { Game }
import ./kinship { Pattern }
import ./level { Level }
import ./palette
import ./phrases { Note }
import ./remark_list { RemarkList }

const min_columns = 60
const min_rows = 20

// The three rules and the row of keys.
const fixed_rows = 4

// A tall screen saves this many rows for the note, so that a hint doesn't hide the remarks.
const roomy_note_rows = 6

fn needed_columns(played: Game) -> Int {
  max(diagram.min_columns(played.current.puzzle.party.tree), min_columns)
}

pub fn has_room(played: Game, columns: Int, rows: Int) -> Bool {
  columns >= needed_columns(played) and rows >= min_rows
}

// The number of pages that the note takes. A window that has no room shows none.
pub fn page_count(played: Game, columns: Int, rows: Int) -> Size {
  if has_room(played, columns, rows) { note_pages(played, columns, rows).size } else { 0 }
}

pub fn draw(edit frame: Frame, played: Game) {
  drawn = played.current.puzzle.party.tree
  if not has_room(played, frame.columns, frame.rows) {
    plea = "This tree needs a window of {needed_columns(played)} columns by {min_rows} rows. "
      + commentary.ways_out(played)
    return put_rows(edit frame, 0, wrap_text(plea, frame.columns))
  }

  guests = guest_rows(played, frame.columns)
  remarks = RemarkList.new(played, frame.columns - 1)
  tree_rows = tree_height(played, frame.columns, frame.rows)
  var tree_frame = Frame.new((frame.columns, tree_rows))
  diagram.draw(edit tree_frame, drawn, looks(played))
  frame.put_frame(0, 0, tree_frame)
  put_rows(edit frame, tree_rows + 1, guests)

  // A window that has grown may have fewer pages than the student had turned.
  pages = note_pages(played, frame.columns, frame.rows)
  page = min(played.hint_page, pages.size - 1)
  Page { heading, body } = pages[page]

  // The note takes the rows that it needs from the remarks, and then from the guests.
  below_guests = tree_rows + guests.size + 2
  note_top = max(min(frame.rows - 2 - body.size, below_guests + remarks.full_height()), 0)

  // The usual note doesn't quote its remark, so that moves up over the guests if it has to.
  remarks_top = if played.message is :usual {
    min(below_guests, note_top - remarks.selected_height())
  } else {
    below_guests
  }

  draw_remarks(edit frame, played, remarks, remarks_top, max(note_top - remarks_top, 0))

  // If the remarks' rule has moved up this far, the sides' patterns take its place.
  draw_family_rule(edit frame, tree_rows, played)
  frame.put_frame(0, note_top, Frame.new((frame.columns, frame.rows - note_top)))
  draw_rule(edit frame, note_top, heading)
  put_rows(edit frame, note_top + 1, body)
  bottom_row.draw(edit frame, played, page, pages.size)
}

// Shares the spare rows between the tree and the note. It doesn't depend on the note that's
// showing, so the tree stays still during a puzzle.
fn tree_height(played: Game, columns: Int, rows: Int) -> Int {
  drawn = played.current.puzzle.party.tree
  remark_rows = RemarkList.new(played, columns - 1).full_height()
  room = rows - fixed_rows - guest_rows(played, columns).size - remark_rows
  welcome_rows = wrap_text(commentary.note(played, :welcome).body, columns).size
  at_most = room - max(welcome_rows, 2)
  wanted = max(room - roomy_note_rows, diagram.comfortable_rows(drawn, columns) + 2)
  max(min(wanted, at_most), diagram.min_rows(drawn))
}

fn looks(played: Game) -> List<Look> {
  guests = played.current.puzzle.party.guests
  marked = marks(played)
  List.filled_by(marked.size, chair => Look {
    name: played.current.board.occupant(chair).map(guest => guests[guest].name),
    guesses: played.current.board.guesses_at(chair).map(guest => "{guests[guest].key()}").join(""),
    mark: marked[chair],
    has_cursor: chair == played.current.cursor,
  })
}

fn marks(played: Game) -> List<Mark> {
  drawn = played.current.puzzle.party.tree
  var marked = List.filled(drawn.chairs.size, Mark.plain)
  if played.light is some(shining) {
    marked[shining.chair] = :source
    for chair in shining.lit_chairs(drawn) { marked[chair] = :lit }
  }

  if played.message is :answer(given) and given.deduction() is some(found) {
    for chair in found.chairs { marked[chair] = :lit }
  }

  if played.message is :nudge(given) | :answer(given) {
    for guest in given.doubted {
      chair = played.current.board.seats[guest] else panic("a change to the board ends a hint")
      marked[chair] = :doubted
    }
  }

  marked
}

// Labels each family below its own side of the tree.
fn draw_family_rule(edit frame: Frame, row: Int, played: Game) {
  drawn = played.current.puzzle.party.tree
  draw_rule(edit frame, row, "")
  hosts = family.hosts(drawn)
  for index, host in hosts {
    chair = drawn.chairs[host]
    label = " The {commentary.newlywed_title(chair.sex)}'s side: {chair.pattern.title} "
    middle = frame.columns * (2 * index + 1) / (2 * hosts.size)
    frame.put(middle - label.size / 2, row, label, Style {
      color: palette.color_of(chair.pattern),
      bold: true,
    })
  }
}

// Lists the guests by family, women first. Those who are seated are struck out.
fn guest_rows(played: Game, columns: Int) -> List<List<Run>> {
  told = played.current.puzzle.party
  var groups = List<Pattern?>(), rows = List<List<Run>>()
  for chair in family.hosts(told.tree).map(host => told.tree.chairs[host]) {
    groups.push_unique(
      if told.guests.any(guest => guest.pattern == chair.pattern) { chair.pattern } else { none }
    )
  }

  for group in groups {
    label = if groups.size > 1 and group is some(pattern) { pattern.title } else { "Guests" }
    var runs: List<Run> = [Run { text: "{label}:".pad_end(9), style: palette.faint }]
    for sex in kinship.Sex.all {
      for id, guest in told.guests {
        if guest.pattern != group or guest.sex != sex { continue }
        is_seated = played.current.board.seats[id] is not none
        style = Style {
          color: palette.color_of(group),
          bold: not is_seated,
          dim: is_seated,
          strike: is_seated,
        }

        runs.push(Run { text: " " })
        runs.push(Run { text: "{sex.symbol}{guest.name}", style })
      }
    }

    rows.append(tui.wrap(runs, columns - 2))
  }

  rows
}

fn draw_remarks(edit frame: Frame, played: Game, remarks: RemarkList, top: Int, height: Int) {
  var list_frame = Frame.new((frame.columns - 1, height))
  shown = remarks.draw(edit list_frame)
  frame.put_frame(1, top, list_frame)

  total = played.current.puzzle.party.remarks.size
  draw_rule(
    edit frame,
    top - 1,
    if shown == total { "Remarks" } else { "Remarks ({total - shown} more: Tab)" },
  )
  seated = played.current.board.seats.count(seat => seat is not none)
  progress = " Level {played.current.level.number()} of {Level.all.size} "
    + "· {seated} of {played.current.board.seats.size} seated "
  frame.put(frame.columns - 2 - tui.display_width(progress), top - 1, progress, Style {})
}

fn draw_rule(edit frame: Frame, row: Int, heading: Str) {
  frame.put(0, row, "─".repeat(frame.columns), palette.faint)
  if not heading.is_empty() { frame.put(2, row, " {heading} ", palette.strong) }
}

// As much of a note's heading as fits in a rule, and the rows that go below that.
data Page { heading: Text, body: List<List<Run>> }

// A hint comes in pages that fit below the families' labels. Any other note has one page.
fn note_pages(played: Game, columns: Int, rows: Int) -> List<Page> {
  note = commentary.note(played, played.message)
  whole = wrap_note(note, columns)
  if not played.is_hinting() { return [whole] }

  // The labels, the heading and the keys take a row each.
  page_rows = rows - tree_height(played, columns, rows) - 3
  var pages = whole.body.chunks(page_rows).map(body => Page { heading: whole.heading, body })
  pages[pages.size - 1].heading += note.offer
  pages
}

fn wrap_note(note: Note, columns: Int) -> Page {
  heading = tui.wrap([Run { text: note.heading, style: palette.strong }], columns - 4)
  in_rule = heading[0].map(run => run.text).join("")
  Page { heading: in_rule.trim_end(), body: heading[1..] + wrap_text(note.body, columns) }
}

// Wraps text for `put_rows`, which leaves a margin on each side.
fn wrap_text(text: Str, columns: Int) -> List<List<Run>> {
  tui.wrap([Run { text }], max(columns - 2, 1))
}

fn put_rows(edit frame: Frame, top: Int, rows: [List<Run>]) {
  for offset, runs in rows { frame.put_row(1, top + offset, runs) }
}
