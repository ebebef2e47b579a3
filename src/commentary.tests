import random
import ./keyboard { right }
import ./kinship { Pattern }
import ./level { Level }
import ./read_hint { true_tie }
import ./read_meaning { expect_explained }
import ./read_screen { press, read_chart, read_light, read_note }
import ./samples { fresh_game, sample_game, sample_party, sample_solution, seat_at }
import ./student { keys_to_reach, study }
import ./textbook { shortest_path, spell_out }

fn current(played: Game) -> Note { note(played, played.message) }

test "chairs are named from the newlywed" {
  expect describe_chair(sample_party().tree, 3) == "the bride's father's brother's daughter"
  expect describe_chair(sample_party().tree, 5) == "the groom"
}

test "the selected remark is explained, and compared with the seating" {
  var played = sample_game()
  played.act(:pencil(3))
  seat_at(edit played, 0, 4)
  seat_at(edit played, 1, 0)
  expect current(played) == Note {
    heading: "Chair 1: the bride's father's brother (Dev?)",
    body: "Iroquois “father” means one's father, father's brother or mother's sister's husband. As seated, Bo is Ada's father's brother.",
  }
}

test "a refusal gives its reason" {
  var played = sample_game()
  played.act(:seat(0))
  expect current(played).body == "Ada is a woman, and chair 1 is for a man (△)."
}

test "the toast tells who the father really was" {
  var played = sample_game()
  for guest, chair in sample_solution { seat_at(edit played, guest, chair) }
  expect current(played).body
    .starts_with("So Bo, whom Ada calls “father”, is her father's brother.")
}

test "Tab explains each remark in its speaker's pattern, and says truly how its guests are seated" {
  seed = each(0..4)
  var played = fresh_game(seed, each(Level.all)), rng = random.new(seed)
  reader = study(edit played)
  var grid = reader.seat_at_random(edit played, edit rng, reader.guests.size - 1)
  seats = reader.seats_on(grid)
  for clue in reader.clues {
    (body, tie) = (read_note(grid).body, true_tie(reader, seats, clue) else "")
    expect body.ends_with(tie)
    expect_explained(body.trim_suffix(tie), reader.patterns_of(clue.speaker), clue.term)
    grid = press(edit played, "\t")
  }
}

test "the light's term is explained in the patterns of those who might say it" {
  var played = fresh_game(0, each(Level.all))
  chairs = study(edit played).chairs
  patterns = Set.of(chairs.map(chair => chair.pattern)).keys()
  for chair in chairs {
    for (keys, speakers) in [(".", List.filled(1, chair.pattern)), ("/", copy patterns)] {
      grid = press(edit played, keys)
      expect_explained(read_note(grid).body, speakers, read_light(grid).term)
    }

    _ = press(edit played, "\x1b{right}")
  }
}

test "each chair is named by its true tie to the newlywed on its side" {
  var played = fresh_game(each(0..3), each(Level.all))
  seen = read_chart(press(edit played, "\x1b"))
  for id, chair in seen.chairs {
    ties = seen.newlyweds.filter_map(newlywed => {
      path = try shortest_path(seen.chairs, newlywed, id)
      if path.starts_with("H") or path.starts_with("W") { return none }
      title = if seen.chairs[newlywed].sex is :female { "the bride" } else { "the groom" }
      if path.is_empty() { "{title}" } else { "{title}'s {spell_out(path)}" }
    })

    expect ties.size == 1
    expect read_note(press(edit played, "")).heading == "Chair {id + 1}: {ties[0]}"
    _ = press(edit played, right)
  }
}

test "a guest is refused just the chairs that the screen rules out, and the reason is true" {
  var played = fresh_game(0, each(Level.cousins, Level.in_laws, Level.mingling))
  reader = study(edit played)
  for id, chair in reader.chairs {
    _ = press(edit played, keys_to_reach(press(edit played, ""), id))
    for guest_id, guest in reader.guests {
      grid = press(edit played, guest.name.first_bytes(1).lower_ascii())
      is_allowed = reader.chairs_for(guest_id).has(id)
      expect reader.seats_on(grid)[guest_id] == if is_allowed { some(id) } else { none }
      if is_allowed {
        _ = press(edit played, "u")
      } else if guest.sex == chair.sex {
        expect read_note(grid).body
          == "Chair {id + 1} belongs to the {chair.pattern.title} family, and {guest.name} came with the other one."
      } else {
        expect read_note(grid).body.starts_with(
          "{guest.name} is a {guest.sex.noun}, and chair {id + 1} is for a {chair.sex.noun}"
        )
      }
    }
  }
}

// Wins, and returns the speaker's pattern and the true path, for the remark that the toast is
// about.
fn given_away(take played: Game) -> (Pattern, Text) {
  reader = study(edit played)
  solution = reader.seatings()[0]
  for guest, chair in solution { _ = reader.seat(edit played, guest, chair) }
  body = read_note(press(edit played, "")).body
  for clue in reader.clues {
    (speaker, subject) = (reader.guests[clue.speaker], reader.guests[clue.subject])
    path = shortest_path(reader.chairs, solution[clue.speaker], solution[clue.subject])
      else panic("a remark is about kin")
    whose = if speaker.sex is :female { "her" } else { "his" }
    if body.starts_with(
      "So {subject.name}, whom {speaker.name} calls “{clue.term}”, is {whose} {spell_out(path)}."
    ) {
      return (reader.chairs[solution[clue.speaker]].pattern, path)
    }
  }

  panic("“{body}” isn't true of any remark")
}

test "the toast is true" {
  expect given_away(
    fresh_game(each(0..4), each(Level.family_of_eight, Level.family_of_twelve))
  ).1.size > 1
}

test "from level 2 on, the toast gives away a Crow or Omaha cross cousin" {
  (pattern, wanted) = (each(Pattern.crow, Pattern.omaha), each(Level.all[1..]))
  is_grooms = each(false, true) and wanted.number() >= 6
  played = fresh_game(
    each(0..2),
    wanted,
    if is_grooms { [:iroquois, pattern] } else { [pattern, :hawaiian] },
  )
  (spoken, path) = given_away(played)
  expect spoken == pattern and path is "FZS" | "FZD" | "MBS" | "MBD"
}

test "a nephew's wife isn't a Hawaiian daughter, and the explanation doesn't say that she is" {
  var played = fresh_game(29, :family_of_eight)

  // Kira, in chair 1, is the groom's aunt, and calls Pia “daughter”. Chair 8 is the bride's.
  body = read_note(press(edit played, "k{right.repeat(7)}p\t")).body
  expect body.ends_with("As seated, Pia is no close kin of Kira's.")
  expect not body.contains("any niece, by blood or marriage")
}
