import ./read_meaning { read_meaning }
import ./read_screen { pattern_named }
import ./textbook { term_for_path }

// The whole help, from a window that's tall enough for it.
fn help_lines() -> List<Text> {
  var session = ui.Session.new((80, 120))
  text = session.render((edit provider) => with ui.View = edit provider { show() }).text()
  text.lines().map(line => "{line.replace("│", "").trim()}")
}

// The lines from a heading to the next blank one.
fn lines_below(heading: Str) -> List<Text> {
  lines = help_lines()
  below = lines[(lines.find_where(line => line == heading) else panic("no {heading}")) + 1..]
  copy below[..below.find_where(line => line.is_empty()) else below.size]
}

test "the chart has the textbook's term for each relative, under the right pattern" {
  lines = lines_below("What a woman calls her relatives")
  patterns = lines[0].words().map(title => pattern_named(title))
  expect patterns.size == 4 and lines.size == 13
  for line in lines[1..] {
    terms = line.split_text("  ").filter(cell => not cell.is_blank()).map(cell => cell.trim())
    [_, marked] = read_meaning("", terms[0]) else panic("{terms[0]} isn't one relative")
    expect terms.map(term => some("{term}"))
      == patterns.map(pattern => term_for_path(pattern, :female, marked[1..]))
  }
}

fn account_of(pattern: Str) -> Text { lines_below("The {pattern} pattern").join(" ") }

test "each pattern is described under its own name" {
  expect account_of("Eskimo").contains("everyone farther out is an aunt, an uncle or a cousin")
  expect account_of("Hawaiian").contains("Aunts and uncles are mothers and fathers")
  expect account_of("Iroquois")
    .contains("a father's brother is a father, a mother's sister is a mother")
  expect account_of("Sudanese").contains("Each kind of relative has a separate term")
  expect account_of("Crow").contains("merge because descent follows the mother's line")
  expect account_of("Omaha").contains("merge because descent follows the father's line")
}

test "the help doesn't have the bride and groom speak as each other's families do" {
  expect lines_below("How far the terms reach").join(" ").contains("bride and groom keep their own")
}

test "the help lists the keys that undo and redo" {
  expect lines_below("Keys").has("x  u  U clear the chair; undo; redo")
}
