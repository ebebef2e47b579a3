import ./samples { sample_puzzle }

fn notes(seats: [Size?]) -> (Note, Note) {
  played = sample_puzzle()
  given = hint.find(played, seats)
  (nudge(played.party, given), answer(played.party, given))
}

test "the nudge explains the term, and only the answer names the chair" {
  (first, second) = notes([4, none, 2, 1, 3, 5])
  expect first.heading == "Hint: where can Bo sit? (h for the answer)"
  expect first.body.contains(
    "Ada calls Bo “father”. Iroquois “father” means one's father, father's brother"
  )
  expect second == Note {
    heading: "Hint: Bo belongs in chair 1",
    body: "Only chair 1 is still free for a man.",
  }
}

test "an answer says what it takes for granted" {
  expect notes([none; 6]).1.body
    == "Eve calls Cleo “mother”. Whichever free chair Eve takes, that leaves chair 3 for Cleo."
  expect notes([none, none, 2, none, none, 5]).1.body
    == "Finn calls Dev “father-in-law”. With Finn in chair 6, that leaves chair 2 for Dev."
}

test "mistakes are explained" {
  expect notes([2, 0, none, none, none, none]).0.body
    .ends_with("As seated, Bo is Ada's husband's brother.")
  (_, moving) = notes([none, none, 2, 0, none, none])
  expect moving.heading == "Hint: Dev has to move"
    and moving.body.contains("leaves chair 2 for Dev")
}
