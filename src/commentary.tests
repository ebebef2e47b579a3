import ./samples { sample_game, sample_party, sample_solution, seat_at }
import ./phrases

fn current(played: Game) -> Note { note(played, played.message) }

test "chairs are named from the newlywed" {
  expect describe_chair(sample_party().tree, 3) == "the bride's father's brother's daughter"
  expect describe_chair(sample_party().tree, 5) == "the groom"
}

test "the selected remark is explained, and compared with the seating" {
  var played = sample_game()
  played.act(:pencil(3))
  seat_at(edit played, 0, 4)
  seat_at(edit played, 1, 0)
  expect current(played) == Note {
    heading: "Chair 1: the bride's father's brother (Dev?)",
    body: "Iroquois “father” means one's father, father's brother or mother's sister's husband. As seated, Bo is Ada's father's brother.",
  }
}

test "a refusal gives its reason" {
  var played = sample_game()
  played.act(:seat(0))
  expect current(played).body == "Ada is a woman, and chair 1 is for a man (△)."
}

test "the toast tells who the father really was" {
  var played = sample_game()
  for guest, chair in sample_solution { seat_at(edit played, guest, chair) }
  expect current(played).body
    .starts_with("So Bo, whom Ada calls “father”, is her father's brother.")
}
