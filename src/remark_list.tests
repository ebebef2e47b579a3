// A remark is a clue, so the student mustn't be shown a part of one.
import random
import ./level { Level }
import ./read_screen { SeenRemark, hidden_remark_count, press, read_remarks, remarks_in, rules }
import ./read_tree { Grid, cells }
import ./samples { fresh_game, smallest_window }
import ./student { Student, study }

test "a hint that leaves one row for the remarks doesn't show the first row of Kofi's" {
  var played = fresh_game(293, :mingling)
  hinted = press(edit played, "h", (80, 21))
  shown = read_remarks(hinted)
  expect shown.all(remark => remark.speaker != "Kofi" or remark.subject != "Gia")
  expect shown.size + hidden_remark_count(hinted) == 13
  expect read_remarks(press(edit played, "\x1b", (80, 21))).any(remark => {
    remark.speaker == "Kofi"
      and remark.subject == "Gia"
      and remark.term == "father's brother's wife"
  })
}

fn expect_whole(reader: Student, shown: [SeenRemark]) {
  for remark in shown {
    expect reader.clues.has(reader.clue(remark.speaker, remark.subject, remark.term))
  }
}

// Only Sudanese terms are long enough to wrap, and then only in the narrowest pair of columns.
test "at any height, the list draws whole remarks, all that it says, and the chosen one if it fits" {
  var played = fresh_game(each(0..3), each(Level.family_of_ten, Level.in_laws), [:sudanese])
  (reader, width) = (study(edit played, (132, 43)), each(59, 78, 79, 90))
  for _ in reader.clues {
    list = RemarkList.new(played, width)
    for height in 0..=list.full_height() {
      var frame = Frame.new((width, height))
      count = list.draw(edit frame)
      shown = remarks_in(cells(frame), width)
      expect_whole(reader, shown)
      expect shown.size == count
      expect shown.any(remark => remark.is_selected) == (height >= list.selected_height())
      if height == list.full_height() { expect count == reader.clues.size }
    }

    played.act(:next_remark)
  }
}

// A long note may cover the remarks' heading, and with it the count.
fn expect_whole_or_counted(reader: Student, grid: Grid) {
  [.., top, bottom] = rules(grid) else panic("the note covers the sides' patterns")
  shown = remarks_in(grid[top + 1..bottom], grid[0].size)
  expect_whole(reader, shown)
  if rules(grid).size == 3 {
    expect shown.size + hidden_remark_count(grid) == reader.clues.size
  }
}

const keys_for_notes = [
  "h", "h", "h", "h", "\t", "\t", " ", "/", "u", "U", "q", "0\r", "<", "a", "B",
]

// Most of the draws are of low, narrow windows, where remarks wrap and notes crowd them.
test "under any note and in any window, each remark is whole, or hidden and counted" (seed: u32) {
  var rng = random.new(seed)
  var played = fresh_game(seed, level.numbered(min(3 + rng.below(12), 8)), [:sudanese])
  reader = study(edit played, (132, 43))
  _ = reader.seat_at_random(edit played, edit rng, 2, (132, 43))
  least_columns = smallest_window(played).0
  for _ in 0..15 {
    _ = press(edit played, keys_for_notes[rng.below(keys_for_notes.size)])
    columns = if rng.chance(0.7) { 79 + rng.below(4) } else { least_columns + rng.below(70) }
    for rows in [20, 21, 22, 23 + rng.below(10)] {
      expect_whole_or_counted(reader, press(edit played, "", (columns, rows)))
    }

    if played.question() is not none { _ = press(edit played, "\x1b") }
  }
}
