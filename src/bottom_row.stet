// The bottom row of the playing screen, which reminds the student of the keys.
import extra/tui { Frame }
import ./game { Game }
import ./palette

data Reminder { key: Str, use: Str }

const help = Reminder { key: "?", use: "help" }
const arrows = Reminder { key: "←↑↓→", use: "move" }
const pencil = Reminder { key: "A-Z", use: "guess" }
const remark = Reminder { key: "Tab", use: "remark" }
const light = Reminder { key: "Space", use: "light" }
const quit = Reminder { key: "q", use: "quit" }

const while_seating: List<Reminder> = [
  arrows,
  Reminder { key: "a-z", use: "seat" },
  pencil,
  remark,
  light,
  Reminder { key: "h", use: "hint" },
  quit,
]

const while_lit: List<Reminder> = [
  Reminder { key: "Space", use: "from here" },
  Reminder { key: ", .", use: "other terms" },
  Reminder { key: "/", use: "reverse" },
  remark,
  Reminder { key: "Esc", use: "off" },
]

const after_winning: List<Reminder> = [Reminder { key: "Enter", use: "next" }, remark, light, quit]

// A choice of patterns takes room in the row, so these then move to its end.
const least_missed: List<Reminder> = [pencil, arrows]

// The keys for what's showing. A narrow window loses the last ones first.
fn reminders(played: Game) -> List<Reminder> {
  if played.question() is some(departure) {
    [
      Reminder { key: if departure.needs_yes() { "y" } else { "Enter" }, use: "go ahead" },
      Reminder { key: "Esc", use: "stay" },
    ]
  } else if played.light is not none {
    while_lit
  } else if played.is_solved() {
    after_winning
  } else if played.current.choice.picks.is_empty() {
    while_seating
  } else {
    while_seating.filter(reminder => not least_missed.has(reminder)) + least_missed
  }
}

// Draws the note's page number and any choice of patterns, and then as many of the keys as fit.
pub fn draw(edit frame: Frame, played: Game, page: Int, page_count: Int) {
  frame.put(0, frame.rows - 1, page_label(page, page_count), palette.lit)
  if not played.current.choice.picks.is_empty() {
    titles = played.current.choice.picks.map(pattern => pattern.title)
    frame.append(" Chosen: {titles.join(", ")} ", palette.badge)
  }

  for reminder in [help] + reminders(played) {
    Reminder { key, use } = reminder
    if frame.write_position().0 + tui.display_width(" {key} {use}") > frame.columns { break }
    frame.append(" {key}", palette.key)
    frame.append(" {use} ", palette.faint)
  }
}

fn page_label(page: Int, count: Int) -> Text {
  if count == 1 { return "" }
  " Page {page + 1} of {count}{if page + 1 < count { ": h for more" } else { "" }} "
}
