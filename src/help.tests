import ./keyboard { page_down }
import ./read_meaning { read_meaning }
import ./read_screen { pattern_named, press, shows }
import ./samples { sample_game }
import ./textbook { term_for_path }
import ./view

// The whole help, from a window that's tall enough for it.
fn help_lines(columns: Int = 80) -> List<Text> {
  var session = ui.Session.new((columns, 200))
  text = session.render((edit provider) => with ui.View = edit provider { show() }).text()
  text.lines().map(line => "{line.replace("│", "").trim()}")
}

// The lines from a heading to the next blank one.
fn lines_below(heading: Str) -> List<Text> {
  lines = help_lines()
  below = lines[(lines.find_where(line => line == heading) else panic("no {heading}")) + 1..]
  copy below[..below.find_where(line => line.is_empty()) else below.size]
}

// Reads the two charts below a heading. Returns each term, by its pattern and its relative's path.
fn read_charts(heading: Str) -> Map<(Pattern, Text), Text> {
  lines = help_lines(columns: 60)
  below = lines[(lines.find(heading) else panic("no {heading}")) + 1..]
  var terms = Map<(Pattern, Text), Text>()
  for chart in below.split_where(line => line.is_empty()).first_items(2) {
    patterns = chart[0].words().map(title => pattern_named(title))
    for line in chart[1..] {
      cells = line.split_text("  ").filter(cell => not cell.is_blank()).map(cell => cell.trim())
      expect cells.size == patterns.size
      [_, marked] = read_meaning("", cells[0]) else panic("{cells[0]} isn't one relative")
      for column, pattern in patterns { terms[(pattern, marked[1..])] = cells[column] }
    }
  }

  terms
}

test "at 60 columns, the charts have the textbook's term in all six patterns, for either sex" {
  womans = read_charts("What a woman calls her relatives")
  mans = read_charts("Where a man's words differ")
  expect womans.size == 6 * 14 and mans.all((key, _) => womans.has(key))
  for path in "FB MB MZ FZ FBW MBW FBS MZS FZS FZD MBS MBD ZS BS".words() {
    for pattern in Pattern.all {
      key: (Pattern, Text) = (pattern, path)
      expect womans.get(key) == term_for_path(pattern, :female, path)
      expect (mans.get(key) else womans.get(key)) == term_for_path(pattern, :male, path)
    }
  }
}

fn account_of(pattern: Str) -> Text { lines_below("The {pattern} pattern").join(" ") }

test "each pattern is described under its own name" {
  expect account_of("Eskimo").contains("everyone farther out is an aunt, an uncle or a cousin")
  expect account_of("Hawaiian").contains("Aunts and uncles are mothers and fathers")
  expect account_of("Iroquois")
    .contains("a father's brother is a father, a mother's sister is a mother")
  expect account_of("Sudanese").contains("Each kind of relative has a separate term")
  expect account_of("Crow").contains("merge because descent follows the mother's line")
  expect account_of("Omaha").contains("merge because descent follows the father's line")
}

test "the help doesn't have the bride and groom speak as each other's families do" {
  expect lines_below("How far the terms reach").join(" ").contains("bride and groom keep their own")
}

test "the help lists the keys that undo, redo, go back and choose" {
  expect lines_below("Keys").has("x  u  U clear the chair; undo; redo")
  expect lines_below("Keys").any(line => line.starts_with("<       go back to the puzzle"))
  expect lines_below("Keys").has("0       choose which patterns to practise")
}

// Returns all the text that shows as these keys are typed. Unlike `press`, it uses one session
// throughout, since that's what remembers how far the help has scrolled.
fn text_while_scrolling(keys: [Str], size: (Int, Int)) -> Text {
  var played = sample_game(), session = ui.Session.new(size), seen = ""
  for key in keys {
    session.send_keys(key)
    seen += session
      .render((edit provider) => with ui.View = edit provider { view.show(edit played) })
      .text()
  }

  seen
}

test "the help opens on the caution, scrolls to the chart, and takes no moves" {
  var played = sample_game()
  unopened = press(edit played, "")
  expect shows(
    press(edit played, "?"),
    "These patterns are textbook simplifications of how real people speak.",
  )
  expect press(edit played, each("b?", "q")) == unopened

  seen = text_while_scrolling(["?", "b", page_down, page_down, page_down, page_down], (80, 24))
  expect seen.contains("father's brother             uncle   father    father")
}

test "in the smallest window, the help scrolls to its end with nothing cut off" {
  seen = text_while_scrolling(["?"] + List.filled(12, page_down), (60, 20))
  expect seen.contains("sister's son                 nephew  son       nephew")
  expect seen.contains("father's sister's daughter   aunt      daughter")
  expect seen.contains("pass to spouses.") and not seen.contains("…")
}
