// A remark is a clue, so the student mustn't be shown a part of one.
import ./read_screen { hidden_remark_count, press, read_remarks }
import ./student { fresh_game }

test "a hint that leaves one row for the remarks doesn't show the first row of Kofi's" {
  var played = fresh_game(293, :mingling)
  hinted = press(edit played, "h", (80, 21))
  shown = read_remarks(hinted)
  expect shown.all(remark => remark.speaker != "Kofi" or remark.subject != "Gia")
  expect shown.size + hidden_remark_count(hinted) == 13
  expect read_remarks(press(edit played, "\x1b", (80, 21))).any(remark => {
    remark.speaker == "Kofi"
      and remark.subject == "Gia"
      and remark.term == "father's brother's wife"
  })
}
