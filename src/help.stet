// The help screen.
import extra/term_ui as ui
import extra/tui { Run, Style }
import ./kinship { Kin, Pattern, Sex }
import ./palette

const key_guide: List<(Text, Text)> = [
  ("arrows", "move between chairs"),
  ("a-z", "seat the guest who has that initial"),
  ("A-Z", "pencil that guest in as a guess, or rub the guess out"),
  ("x  u  U", "clear the chair; undo; redo"),
  ("Tab", "choose a remark and see what its term means (Shift-Tab goes back)"),
  ("Space", "light up (*) everyone that the term could mean from this chair (@)"),
  (", .  /", "light up other terms; light up those who'd use the term for @"),
  ("h", "get a hint, and press it again for its next page, or the answer"),
  ("n  1-8", "start a fresh puzzle; go to a level"),
  ("<", "go back to the puzzle that you last left, and again to return"),
  ("0", "choose which patterns to practise"),
  ("Esc  q", "put the light or the hint away; quit"),
]

// The relatives in the chart, who are the ones that the patterns disagree about.
const charted: List<Kin> = [
  Kin { tie: :parents_sibling(:male), sex: :male },
  Kin { tie: :parents_sibling(:female), sex: :male },
  Kin { tie: :parents_sibling(:female), sex: :female },
  Kin { tie: :parents_sibling(:male), sex: :female },
  Kin { tie: :parents_siblings_spouse(:male, :male), sex: :female },
  Kin { tie: :parents_siblings_spouse(:female, :male), sex: :female },
  Kin { tie: :cousin(:male, :male), sex: :male },
  Kin { tie: :cousin(:female, :female), sex: :male },
  Kin { tie: :cousin(:male, :female), sex: :male },
  Kin { tie: :cousin(:male, :female), sex: :female },
  Kin { tie: :cousin(:female, :male), sex: :male },
  Kin { tie: :cousin(:female, :male), sex: :female },
  Kin { tie: :siblings_child(:female), sex: :male },
  Kin { tie: :siblings_child(:male), sex: :male },
]

// All six won't fit side by side in 60 columns.
const chart_columns: List<List<Pattern>> = [
  [:sudanese, :eskimo, :hawaiian, :iroquois],
  [:sudanese, :crow, :omaha],
]

table summary(pattern: Pattern) -> Text {
  :eskimo   =>
    "As in English, parents and siblings have words of their own, and everyone farther out "
      + "is an aunt, an uncle or a cousin. The name is the textbooks' old label, which many Inuit and "
      + "Yupik people reject. It's also called the lineal pattern."
  :hawaiian =>
    "Only generation and sex count. Aunts and uncles are mothers and fathers, cousins are "
      + "sisters and brothers, and nieces and nephews are daughters and sons."
  :iroquois =>
    "Two brothers, or two sisters, share their children. So a father's brother is a father, "
      + "a mother's sister is a mother, and their children (parallel cousins) are siblings. A tie "
      + "between a brother and a sister gives aunts, uncles and cousins (cross cousins)."
  :sudanese => "Each kind of relative has a separate term, which is spelled out here in full."
  :crow     =>
    "This is Iroquois, but with no word for a cousin. Generations merge because descent follows "
      + "the mother's line. A father's sister's children are in his line, so like its other men and "
      + "women they're a father and an aunt. In return, a mother's brother's children are a man's "
      + "son and daughter, and a woman's nephew and niece."
  :omaha    =>
    "This is Crow in a mirror. Generations merge because descent follows the father's line. A "
      + "mother's brother's children are in her line, so like its other men and women they're an "
      + "uncle and a mother. In return, a father's sister's children are a woman's son and "
      + "daughter, and a man's nephew and niece."
}

pub fn show() {
  ui.panel(
    "Seat the Wedding Relatives",
    height: :fill,
    padding: (1, 0),
    () => ui.scroll("help", () => {
      ui.text(
        "You're an anthropology student, and you've been put in charge of the seating. Every "
          + "remark is true in its speaker's own kinship pattern, and exactly one seating fits them all. "
          + "○ is a woman's chair and △ a man's, ═ is a marriage, and siblings hang from one bar."
      )
      section("A caution")
      ui.text(
        "These patterns are textbook simplifications of how real people speak. Real families "
          + "also mark age, respect and affection, have ways to say just who they mean, and take many "
          + "more shapes than these trees do. The terms are plain English glosses."
      )
      section("Keys")
      for (keys, effect) in key_guide {
        ui.styled_text([Run { text: keys.pad_end(8), style: palette.key }, Run { text: effect }])
      }

      for pattern in Pattern.all {
        section("The {pattern.title} pattern", color: palette.color_of(pattern))
        ui.text(summary(pattern))
      }

      section("What a woman calls her relatives")
      charts(:female)
      section("Where a man's words differ")
      charts(:male)
      section("How far the terms reach")
      ui.text(
        "Someone who marries into a family speaks as it does, though when both families come, the "
          + "bride and groom keep their own patterns. Everyone uses their spouse's words for "
          + "the spouse's nieces and nephews. Apart from that, the in-law words only cover a spouse's "
          + "own parents and siblings, and the spouses of one's own children and siblings. Nobody here "
          + "has a term for anyone more distant, such as a cousin's husband. That holds even for a "
          + "cousin who is called a mother or a nephew: those words don't pass to spouses."
      )
    }),
  )

  ui.label(" ↑↓ PgUp PgDn scroll to the six patterns   Esc go back", style: palette.key)
}

fn section(title: Str, color: tui.Color = :usual) {
  ui.label("")
  ui.label(title, style: Style { color, bold: true })
}

// Charts the patterns, a few at a time. The Sudanese term is first, since it says who the relative
// is. A man's charts leave out the rows that are the same as a woman's.
fn charts(speaker: Sex) {
  for index, patterns in chart_columns {
    if index > 0 { ui.label("") }
    chart_row(patterns, pattern => pattern.title.upper_ascii())
    for kin in charted {
      differs = patterns.any(pattern => pattern.term(:male, kin) != pattern.term(:female, kin))
      if speaker is :female or differs {
        chart_row(patterns, pattern => pattern.term(speaker, kin).gloss())
      }
    }
  }
}

fn chart_row(patterns: [Pattern], cell: fn(Pattern) -> Text) {
  runs = patterns.map(pattern => Run {
    text: cell(pattern).pad_end(column_width(pattern)),
    style: Style { color: palette.color_of(pattern) },
  })

  ui.styled_text(runs, wraps: false)
}

// A column has a gap of two after its longest term, unless it's the last.
table column_width(pattern: Pattern) -> Size {
  :sudanese                      => 29
  :hawaiian or :crow             => 10
  :eskimo or :iroquois or :omaha => 8
}
