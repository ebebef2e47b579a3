import ./level
import ./read_meaning { read_meaning, sentences }
import ./read_screen { press, read_chart, read_note }
import ./samples { fresh_game }
import ./textbook { paths_called, term_for_path }

// In the smallest window, the note has to leave the tree and its pattern showing.
fn shown_for(number: level.Number, pattern: Pattern) -> Note {
  var played = fresh_game(0, level.numbered(number), [pattern])
  grid = press(edit played, "", (60, 20))
  expect read_chart(grid).chairs[0].pattern == pattern
  read_note(grid)
}

test "a family on its own is introduced by the pattern that it speaks, and by no other" {
  (number, pattern) = (each(1..=5), each(Pattern.all))
  shown = shown_for(number, pattern)
  expect shown == note(level.numbered(number), pattern)
  for other in Pattern.all {
    // Level 2 takes the usual climb's Eskimo pattern as known.
    is_named = other == pattern and (number, pattern) != (2, :eskimo)
    expect "{shown.heading} {shown.body}".contains(other.title) == is_named
  }

  expect shown.body.contains("English") or shown.body.contains("familiar") or pattern != :eskimo
  expect shown.body.contains("type a guest's initial") == (number == 1)
}

test "with no choice, a level's introduction names the pattern that its family speaks" {
  var played = fresh_game(
    0,
    each(Level.household, Level.family_of_eight, Level.family_of_ten, Level.family_of_twelve),
  )
  grid = press(edit played, "")
  expect read_note(grid).body.contains("{read_chart(grid).chairs[0].pattern.title} pattern")
}

test "a Crow or Omaha introduction gives the textbook's words for all four cross cousins" {
  pattern = each(Pattern.crow, Pattern.omaha)
  shown = shown_for(each(1..=5), pattern)
  expect shown.heading.contains(if pattern is :crow { "mother's line" } else { "father's line" })

  var taught = List<Text>()
  for sentence in sentences(shown.body.lower_ascii()).filter(said => said.contains("“")) {
    (whose, some(words)) = sentence
        .trim_prefix("in the {pattern.name} pattern, ")
        .trim_prefix("this family speaks in the {pattern.name} pattern: ")
        .replace(" children are ", " are ")
        .cut_text("'s are ")
      else panic("what does “{sentence}” teach?")
    parent = read_meaning("", whose.trim_prefix("a "))[0][1..]
    [by_men, by_women] = [kinship.Sex.male, kinship.Sex.female].map(speaker => {
      terms = ["S", "D"].filter_map(child => term_for_path(pattern, speaker, parent + child))
      "“{terms.join("” and “")}”"
    }) else panic("there are two sexes")

    expect words
      == if by_men == by_women { by_men } else { "{by_men} to a man, {by_women} to a woman" }
    taught.push(parent)
  }

  expect taught.sorted() == ["FZ", "MB"]
}

test "two families are introduced alike, whatever they speak" {
  wanted = level.numbered(each(6..=8))
  expect note(wanted, each(Pattern.all)) == note(wanted, :eskimo)
}

test "level 5's introduction doesn't leave a mother's sister's husband among the uncles" {
  var played = fresh_game(0, :family_of_twelve)
  body = read_note(press(edit played, "")).body
  expect body.cut_text("The rest are aunts, uncles").0.contains("spouses")
}

// Reads the words that level 5's introduction gives, by the path to each relative.
fn words_taught(body: Str) -> Map<Text, Text> {
  var text = body.trim_prefix("In the Iroquois pattern, ")
    .trim_suffix("The rest are aunts, uncles and cousins.")
    .lower_ascii()
  for joint in [", so ", ", and ", " and "] { text = text.replace(joint, ". ") }

  var taught = Map<Text, Text>(), named = List<Text>()
  for clause in sentences(text) {
    if clause == "their children are siblings" {
      for path in named {
        taught["{path}S"] = "brother"
        taught["{path}D"] = "sister"
      }
    } else if clause == "their spouses are parents too" {
      for path in named {
        if path.ends_with("B") {
          taught["{path}W"] = "mother"
        } else {
          taught["{path}H"] = "father"
        }
      }
    } else {
      (who, some(term)) = clause.cut_text(" a “") else panic("what does “{clause}” teach?")
      path = read_meaning("", who.trim_prefix("a ").trim_suffix(" is"))[0]
      named.push(path[1..])
      taught[path[1..]] = term.trim_suffix("”")
    }
  }

  taught
}

test "level 5's introduction gives the textbook's word for every aunt, uncle and cousin" {
  var played = fresh_game(0, :family_of_twelve)
  taught = words_taught(read_note(press(edit played, "")).body)
  english = each("aunt", "uncle", "cousin")
  for marked in paths_called(:eskimo, english) {
    path = marked[1..]
    expect term_for_path(:iroquois, :female, path) == (taught.get(path) else english)
  }
}
