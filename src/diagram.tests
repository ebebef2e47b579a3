import random
import ./family { Family }
import ./samples { sample_party }

fn picture(drawn: Tree, looks: [Look], columns: Int, rows: Int) -> Text {
  var frame = Frame.new((columns, rows))
  draw(edit frame, drawn, looks)
  frame.text().lines().map(line => line.trim_end()).join("\n")
}

fn sample_picture(columns: Int, rows: Int) -> Text {
  looks: List<Look> = [
    Look { name: "Bo", mark: :lit },
    Look { guesses: "bdf" },
    Look { guesses: "abcdefg" },
    Look {},
    Look { name: "Ada", mark: :source },
    Look {},
  ]

  picture(sample_party().tree, looks, columns, rows)
}

test "a tight frame gets small chairs" {
  expect sample_picture(18, 6).lines() == [
    "   ┌─────┐",
    "  *△1    △2═╤══○3",
    "  Bo    bdf │abcd…",
    "   │     ┌──┘",
    "   ○4   @○5═♥══△6",
    "   ·    Ada    ·",
  ]
}

test "a roomy frame gets boxes" {
  expect sample_picture(30, 9).lines() == [
    "     ┌─────────┐",
    " ┌──*△1──┐ ┌───△2──┐ ╭───○3──╮",
    " │  Bo   │ │  bdf  │╤│abcdefg│",
    " └───────┘ └───────┘│╰───────╯",
    "     │              │",
    "     │         ┌────┘",
    " ╭───○4──╮ ╭──@○5──╮ ┌───△6──┐",
    " │       │ │  Ada  │♥│       │",
    " ╰───────╯ ╰───────╯ └───────┘",
  ]
}

type Slack = Int where 0 <= it <= 120

test "every chair's number and name show at any size" (
  seed: u32,
  more_columns: Slack,
  more_rows: Slack,
) {
  var rng = random.new(seed)
  left = Family.random(edit rng, :female, :eskimo, :one_wing, rng.below(10))
  right = Family.random(edit rng, :male, :eskimo, :one_wing, rng.below(10))
  drawn = family.two_family_tree(left, right)
  looks = List.filled_by(drawn.chairs.size, id => Look { name: "No{id.zero_pad(2)}", mark: :lit })
  text = picture(drawn, looks, min_columns(drawn) + more_columns, min_rows(drawn) + more_rows / 4)
  for id, chair in drawn.chairs {
    expect text.contains("No{id.zero_pad(2)}") and text.contains("*{chair.sex.symbol}{id + 1}")
  }
}

test "the cursor looks the same on any chair, so that the light can't hide it" {
  var looks = List.filled(6, Look {}), frame = Frame.new(each((18, 6), (30, 9)))
  looks[0] = Look { name: "Bo", mark: each(Mark.all), has_cursor: true }
  draw(edit frame, sample_party().tree, looks)
  highlighted = frame.runs().flat_map(row => row.filter(run => run.style == palette.cursor))
  expect highlighted.map(run => run.text.trim()) == ["Bo"]
}
