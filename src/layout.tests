import ./glossary
import ./kinship { Pattern }

// The tree's 8 rows, the patterns, the remark, the heading and the keys leave 8 rows of 20. From 79
// columns, the remarks are in two columns, where one may take a second row.
test "no term's explanation is too long for the smallest window, in any pair of patterns" {
  patterns = [each(Pattern.all), each(Pattern.all)]
  heading = "Chair 20: the groom's mother's brother's daughter ({"Cleo? ".repeat(15)}Dora?)"
  for role in kinship.Role.all {
    explanation = glossary.explain(patterns, :word(role, :female))
    body = "{explanation} As seated, Cleo is Dora's husband's brother's daughter."
    expect wrap_note(Note { heading, body }, 60).body.size <= 8
    expect wrap_note(Note { heading, body }, 79).body.size <= 7
  }
}
