// Shares the window's rows among the parts of the playing screen, and cuts a long hint into pages.
import extra/tui { Run }
import ./commentary
import ./diagram
import ./game { Game }
import ./guest_list
import ./palette
import ./phrases { Note }
import ./remark_list { RemarkList }

const min_columns = 60
pub const min_rows = 20

// The sides' rule, the note's rule and the bottom row always show, and take a row each.
const fixed_rows = 3

// A tall screen saves this many rows for the note, so that a hint doesn't hide the remarks.
const roomy_note_rows = 6

// As much of a note's heading as fits in a rule, and the rows that go below that.
pub data Page { heading: Text, body: List<List<Run>> }

// The parts in order from the top, each with rows of its own. A rule is given by its row, and what
// it heads starts in the next. The bottom row comes last.
pub data Layout {
  tree_rows: Int,
  sides_rule: Int,
  guests: List<List<Run>>,  // The rows of the list that there's room for.
  remarks_rule: Int?,       // It's none if a long note needs its row.
  remarks: RemarkList,
  remarks_top: Int,
  remark_rows: Int,
  note_rule: Int,
  pages: List<Page>,
  page: Size,  // The one that shows.
}

pub fn needed_columns(played: Game) -> Int {
  max(diagram.min_columns(played.current.puzzle.party.tree), min_columns)
}

pub fn has_room(played: Game, columns: Int, rows: Int) -> Bool {
  columns >= needed_columns(played) and rows >= min_rows
}

// The number of pages that the note takes. A window that has no room shows none.
pub fn page_count(played: Game, columns: Int, rows: Int) -> Size {
  if has_room(played, columns, rows) { Layout.new(played, columns, rows).pages.size } else { 0 }
}

// The window has to have room.
pub fn Layout.new(played: Game, columns: Int, rows: Int) -> Layout {
  var guests = guest_list.rows(played, columns)
  remarks = RemarkList.new(played, columns - 1)

  // The lists are the guests and the remarks, with the remarks' rule between them.
  full_list_rows = guests.size + 1 + remarks.full_height()
  tree_rows = tree_height(played, columns, rows - fixed_rows - full_list_rows)
  rows_left = rows - fixed_rows - tree_rows
  pages = note_pages(played, columns, rows_left)

  // A window that has grown may have fewer pages than the student had turned.
  page = min(played.hint_page, pages.size - 1)

  // The note takes the rows that it needs from the remarks. The usual note doesn't quote the
  // selected remark, so it leaves room for that one.
  list_rows = min(rows_left - pages[page].body.size, full_list_rows)
  least_remark_rows = if played.message is :usual { remarks.selected_height() } else { 0 }
  remark_rows = max(list_rows - guests.size - 1, least_remark_rows)

  // Then it takes them from the guests. The remarks' rule outlasts the guests if it has a remark to
  // head, and otherwise goes before them.
  rows_for_guests = if remark_rows > 0 { list_rows - remark_rows - 1 } else { list_rows }
  guests.truncate(max(rows_for_guests, 0))
  has_rule = list_rows > guests.size + remark_rows

  below_guests = tree_rows + 1 + guests.size
  remarks_top = if has_rule { below_guests + 1 } else { below_guests }
  Layout {
    tree_rows,
    sides_rule: tree_rows,
    guests,
    remarks_rule: if has_rule { below_guests } else { none },
    remarks,
    remarks_top,
    remark_rows,
    note_rule: remarks_top + remark_rows,
    pages,
    page,
  }
}

// Shares the spare rows between the tree and the note. It doesn't depend on the note that's
// showing, so the tree stays still during a puzzle.
fn tree_height(played: Game, columns: Int, spare_rows: Int) -> Int {
  drawn = played.current.puzzle.party.tree
  welcome_rows = wrap_text(commentary.note(played, :welcome).body, columns).size
  at_most = spare_rows - max(welcome_rows, 2)
  wanted = max(spare_rows - roomy_note_rows, diagram.comfortable_rows(drawn, columns) + 2)
  max(min(wanted, at_most), diagram.min_rows(drawn))
}

// A hint comes in pages of at most `page_rows`. Any other note is short enough for one page.
fn note_pages(played: Game, columns: Int, page_rows: Int) -> List<Page> {
  note = commentary.note(played, played.message)
  whole = wrap_note(note, columns)
  if not played.is_hinting() { return [whole] }

  var pages = whole.body.chunks(page_rows).map(body => Page { heading: whole.heading, body })
  pages[pages.size - 1].heading += note.offer
  pages
}

fn wrap_note(note: Note, columns: Int) -> Page {
  heading = tui.wrap([Run { text: note.heading, style: palette.strong }], columns - 4)
  in_rule = heading[0].map(run => run.text).join("")
  Page { heading: in_rule.trim_end(), body: heading[1..] + wrap_text(note.body, columns) }
}

// Leaves a margin of one column on each side.
pub fn wrap_text(text: Str, columns: Int) -> List<List<Run>> {
  tui.wrap([Run { text }], max(columns - 2, 1))
}
