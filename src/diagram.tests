import random
import ./family { Family }
import ./kinship { Kin, Sex }
import ./read_tree { cells, read_tree }
import ./samples { sample_party }
import ./textbook

fn picture(drawn: Tree, looks: [Look], columns: Int, rows: Int) -> Text {
  var frame = Frame.new((columns, rows))
  draw(edit frame, drawn, looks)
  frame.text().lines().map(line => line.trim_end()).join("\n")
}

fn sample_picture(columns: Int, rows: Int) -> Text {
  looks: List<Look> = [
    Look { name: "Bo", mark: :lit },
    Look { guesses: "bdf" },
    Look { guesses: "abcdefg" },
    Look {},
    Look { name: "Ada", mark: :source },
    Look {},
  ]

  picture(sample_party().tree, looks, columns, rows)
}

test "a tight frame gets small chairs" {
  expect sample_picture(18, 6).lines() == [
    "   ┌─────┐",
    "  *△1    △2═╤══○3",
    "  Bo    bdf │abcd…",
    "   │     ┌──┘",
    "   ○4   @○5═♥══△6",
    "   ·    Ada    ·",
  ]
}

test "a roomy frame gets boxes" {
  expect sample_picture(30, 9).lines() == [
    "     ┌─────────┐",
    " ┌──*△1──┐ ┌───△2──┐ ╭───○3──╮",
    " │  Bo   │ │  bdf  │╤│abcdefg│",
    " └───────┘ └───────┘│╰───────╯",
    "     │              │",
    "     │         ┌────┘",
    " ╭───○4──╮ ╭──@○5──╮ ┌───△6──┐",
    " │       │ │  Ada  │♥│       │",
    " ╰───────╯ ╰───────╯ └───────┘",
  ]
}

type Slack = Int where 0 <= it <= 120

test "every chair's number and name show at any size" (
  seed: u32,
  more_columns: Slack,
  more_rows: Slack,
) {
  var rng = random.new(seed)
  left = Family.random(edit rng, :female, :eskimo, :one_wing, rng.below(10))
  right = Family.random(edit rng, :male, :eskimo, :one_wing, rng.below(10))
  drawn = family.two_family_tree(left, right)
  looks = List.filled_by(drawn.chairs.size, id => Look { name: "No{id.zero_pad(2)}", mark: :lit })
  text = picture(drawn, looks, min_columns(drawn) + more_columns, min_rows(drawn) + more_rows / 4)
  for id, chair in drawn.chairs {
    expect text.contains("No{id.zero_pad(2)}") and text.contains("*{chair.sex.symbol}{id + 1}")
  }
}

test "the cursor looks the same on any chair, so that the light can't hide it" {
  var looks = List.filled(6, Look {}), frame = Frame.new(each((18, 6), (30, 9)))
  looks[0] = Look { name: "Bo", mark: each(Mark.all), has_cursor: true }
  draw(edit frame, sample_party().tree, looks)
  highlighted = frame.runs().flat_map(row => row.filter(run => run.style == palette.cursor))
  expect highlighted.map(run => run.text.trim()) == ["Bo"]
}

// Draws a tree, and expects the picture to show the same parents, children, siblings and spouses.
fn expect_to_read_back(drawn: Tree, mark: Mark, more_columns: Int, more_rows: Int) {
  var frame = Frame.new((min_columns(drawn) + more_columns, min_rows(drawn) + more_rows))
  draw(edit frame, drawn, drawn.chairs.map(_ => Look { name: "Cleo", mark }))
  seen = read_tree(cells(frame))
  expect seen.chairs.map(chair => chair.sex) == drawn.chairs.map(chair => chair.sex)
  expect seen.newlyweds == drawn.chairs_where(id => drawn.chairs[id].heads == family.newlyweds)
  for from in 0..drawn.chairs.size {
    for to in 0..drawn.chairs.size {
      if from == to { continue }
      expect textbook.step(seen.chairs[from], seen.chairs[to])
        == textbook.step(drawn.chairs[from], drawn.chairs[to])
    }
  }
}

test "the lines that are drawn are the family's ties, at any size" (
  seed: u32,
  mark: Mark,
  more_columns: Slack,
  more_rows: Slack,
) {
  var rng = random.new(seed)
  hosts = Family.random(edit rng, Sex.all[rng.below(2)], :eskimo, :both_wings, rng.below(23))
  left = Family.random(edit rng, :female, :eskimo, :one_wing, rng.below(19))
  right = Family.random(edit rng, :male, :eskimo, :one_wing, rng.below(19))
  for drawn in [family.one_family_tree(hosts), family.two_family_tree(left, right)] {
    expect_to_read_back(drawn, mark, more_columns, more_rows / 4)
  }
}

test "an aunt and uncle with no children are drawn as married" {
  relatives: List<Kin> = [
    Kin { tie: :parents_sibling(:male), sex: :male },
    Kin { tie: :parents_siblings_spouse(:male, :male), sex: :female },
  ]

  hosts = Family { newlywed: :female, pattern: :eskimo, outer_parent: each(Sex.all), relatives }
  expect_to_read_back(family.one_family_tree(hosts), each(Mark.all), each(0, 10, 60), each(0, 9))
}
