// The screen on which the student picks the patterns to practise.
import extra/term_ui as ui
import extra/tui { Run, Style }
import ./choice { Choice }
import ./game { Chooser }
import ./kinship { Pattern }
import ./palette

table gist(pattern: Pattern) -> Str {
  :eskimo   => "As in English: aunts, uncles and cousins"
  :hawaiian => "Only generation and sex count"
  :sudanese => "A separate term for each kind of relative"
  :iroquois => "A father's brother is a father too"
  :crow     => "Mother's line: a father's sister's son is a father"
  :omaha    => "Father's line: a mother's brother's son is an uncle"
}

// The pattern that a digit picks.
pub fn pattern_for(digit: Char) -> Pattern? { Pattern.all.get(try digit.to_digit(10) - 1) }

pub fn show(open: Chooser) {
  ui.panel("Choose what to practise", height: :fill, padding: (1, 0), () => {
    ui.text("Pick one pattern or two, for a fresh puzzle on this level and for those after it.")
    for index, pattern in Pattern.all {
      ui.styled_text([
        Run { text: "{index + 1}  ", style: palette.key },
        Run {
          text: pattern.title.pad_end(10),
          style: Style { color: palette.color_of(pattern), bold: true },
        },
        Run { text: rank(open.draft.picks.find(pattern)), style: palette.badge },
      ])
      ui.label("   {gist(pattern)}")
    }

    ui.label("")
    if open.refused is some(pattern) {
      ui.text("{pattern.title} would be a third pick. Unpick one first.", style: palette.wrong)
    } else {
      ui.text(outcome(open.draft))
    }
  })

  ui.label(" 1-6 pick or unpick   Enter start   Esc go back   ? help", style: palette.key)
}

table rank(position: Size?) -> Text {
  none    => ""
  some(0) => " first "
  some(_) => " second "
}

fn outcome(draft: Choice) -> Text {
  first = draft.picks.first() else return "No picks means the usual climb."
  grooms = draft.picks.get(1)?.title else "any other"
  "Levels 1 to 5: {first.title}.\nLevels 6 to 8: bride {first.title}, groom {grooms}."
}
