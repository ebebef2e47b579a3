// Types into the built program, PROGRAM, on a terminal of its own, and checks what it draws.
// It plays the largest level from its hints, without a choice of patterns and then with one, and
// goes back and forth between the two. Whole screens are tested with a ui.Session.
import exec
import net
import settings
import tasks
import extra/tui

// Plays the program's output on `screen`, which is a terminal emulator, until that shows `text`.
fn wait_for(terminal: net.Conn, edit screen: tui.Pane, text: Str) {
  while not screen.frame(0).text().contains(text) {
    output = tasks.limit_waits(10s, () => terminal.next()) catch _ { none }
    _ = screen.push(output else panic("it didn't show {text}, but {screen.frame(0).text()}"))
  }
}

fn win_by_hints(terminal: net.Conn, edit screen: tui.Pane) {
  for seated in 1..=20 {
    terminal.add("hhh".bytes)  // A nudge may have two pages, and a spare h leaves the answer up.
    wait_for(terminal, edit screen, " belongs in chair ")
    shown = screen.frame(0).text()
    name = shown.cut_text("Hint: ").1 else panic("the hint names nobody")
    terminal.add(name.first_bytes(1).lower_ascii().bytes)
    wait_for(terminal, edit screen, "· {seated} of 20 seated")
    wait_for(terminal, edit screen, if seated < 20 { "── Chair " } else { "Everyone is seated!" })
  }
}

fn main() {
  program = settings.program("PROGRAM") else panic("PROGRAM isn't set")
  options = exec.Start {
    input: :terminal,
    output: :terminal,
    rows: 24,
    columns: 80,
    input_permit: exec.any_input(),
  }

  :started(child) = exec.start(program, options) else panic("it didn't start")
  terminal = Exec.stream(child, :input) else panic("it has no terminal")
  var screen = tui.Pane.new(80, 24, 0)
  wait_for(terminal, edit screen, "Level 1 of 8")

  // A run of digits keeps the puzzle that it left, and a key that does nothing ends the run.
  terminal.add("238<".bytes)
  wait_for(terminal, edit screen, "Back to the puzzle that you left")
  wait_for(terminal, edit screen, "Level 1 of 8")
  terminal.add("493".bytes)
  wait_for(terminal, edit screen, "Level 3 of 8")
  terminal.add("<".bytes)
  wait_for(terminal, edit screen, "Level 4 of 8")
  terminal.add("8".bytes)
  wait_for(terminal, edit screen, "0 of 20 seated")
  win_by_hints(terminal, edit screen)

  // Crow and Omaha together are among the slowest puzzles to make.
  terminal.add("056\r".bytes)
  wait_for(terminal, edit screen, "Chosen: Crow, Omaha")
  wait_for(terminal, edit screen, "groom's side: Omaha")
  win_by_hints(terminal, edit screen)

  // The first puzzle has no choice to show, so its keys start the bottom row.
  terminal.add("<".bytes)
  wait_for(terminal, edit screen, "\n ? help  Enter next")
  terminal.add("<".bytes)
  wait_for(terminal, edit screen, "Chosen: Crow, Omaha")
  terminal.add("q".bytes)

  // Read to the end, since it can't end while the terminal's buffer is full.
  while tasks.limit_waits(10s, () => terminal.next()) is not none {}
  if not exec.wait_for_end(child) is :exited(0) { panic("it didn't end cleanly") }
}
