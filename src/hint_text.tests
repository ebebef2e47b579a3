import random
import ./game { Game }
import ./level { Level }
import ./read_hint {
  all_conclusions, expect_last_chair, expect_steps_to_follow, expect_terms_explained,
  seats_borne_out, true_tie,
}
import ./read_screen { press, read_chart, read_note }
import ./read_tree { Grid }
import ./samples { fresh_game, sample_party, sample_puzzle, skewed_picks }
import ./student { Clue, Student, chairs_marked, keys_to_reach, study }

fn notes(seats: [Size?]) -> (Note, Note) {
  played = sample_puzzle()
  given = hint.find(played.party, seats)
  (nudge(played.party, given), answer(played.party, given))
}

test "the nudge explains the term, and only the answer names the chair" {
  (first, second) = notes([4, none, 2, 1, 3, 5])
  expect first.heading == "Hint: where can Bo sit?" and first.offer == " (h for the answer)"
  expect first.body.contains(
    "Ada calls Bo “father”. Iroquois “father” means one's father, father's brother"
  )
  expect second == Note {
    heading: "Hint: Bo belongs in chair 1",
    body: "Only chair 1 is still free for a man.",
  }
}

test "an answer says what it takes for granted" {
  expect notes([none; 6]).1.body
    == "Eve calls Cleo “mother”. Whichever free chair Eve takes, that leaves chair 3 for Cleo."
  expect notes([none, none, 2, none, none, 5]).1.body
    == "Finn calls Dev “father-in-law”. With Finn in chair 6, that leaves chair 2 for Dev."
}

test "mistakes are explained" {
  expect notes([2, 0, none, none, none, none]).0.body
    .ends_with("As seated, Bo is Ada's husband's brother.")
  (_, moving) = notes([none, none, 2, 0, none, none])
  expect moving.heading == "Hint: Dev has to move"
    and moving.body.contains("leaves chair 2 for Dev")
}

test "a hint of two steps explains both terms, and says what the first step showed" {
  var told = sample_party()
  told.remarks = [
    Remark { speaker: 1, subject: 3, term: :word(:sibling, :male) },
    Remark { speaker: 3, subject: 0, term: :word(:spouse, :female) },
  ]

  found = deduction.next_seat(told, told.nobody_seated(), 3) else panic("two steps seat Dev")
  given = Hint { finding: :placed(found), doubted: [], premises: told.nobody_seated() }
  expect nudge(told, given).body.lines() == [
    "Bo calls Dev “brother”. Iroquois “brother” means one's brother, father's brother's son or mother's sister's son.",
    "Dev calls Ada “wife”. Iroquois “wife” means only one's own wife.",
  ]

  expect answer(told, given).body.lines() == [
    "Bo calls Dev “brother”. Whichever free chair Bo takes, that leaves chair 1 or 2 for Dev.",
    "Dev calls Ada “wife”. Whichever free chair Ada takes, that leaves just chair 2 for Dev.",
  ]
}

fn stand_up(edit played: Game, chair: Size) {
  arrows = keys_to_reach(press(edit played, ""), chair)
  _ = press(edit played, "{arrows}x")
}

// Checks a hint that two seats clash, and clears them.
fn follow_clash(edit played: Game, reader: Student, shown: Grid) {
  (seats, note) = (reader.seats_on(shown), read_note(shown))
  (explained, some(tie)) = note.body.cut_text(" As seated,") else panic("it doesn't say why")
  [clue] = expect_terms_explained(reader, explained) else panic("a clash has one remark")
  expect true_tie(reader, seats, clue) == "As seated,{tie}"

  (some(from), some(to)) = (seats[clue.speaker], seats[clue.subject]) else panic("one is standing")
  expect not reader.is_true(clue, from, to) and chairs_marked(shown, '?') == [from, to].sorted()
  names = "{reader.guests[clue.speaker].name} and {reader.guests[clue.subject].name}"
  expect note.heading == "Hint: {names} can't both be in the right chairs"
  for chair in [from, to] { stand_up(edit played, chair) }
}

const doubts = "Any seat that's marked ? isn't settled yet, so count it as free. "

// Checks a nudge and its answer, and does as they say. Returns the remarks of the answer's steps.
fn follow_deduction(
  edit played: Game,
  reader: Student,
  solution: [Size],
  nudged: Grid,
) -> List<Clue> {
  answered = press(edit played, "h")
  (first, second, seats) = (read_note(nudged), read_note(answered), reader.seats_on(nudged))

  // Every wrong seat is doubted, and both notes say to disregard those that are.
  doubted = chairs_marked(nudged, '?')
  for guest, seat in seats {
    if seat is some(chair) and chair != solution[guest] { expect doubted.has(chair) }
  }

  expect doubted.all(chair => seats.has(chair)) and chairs_marked(answered, '?') == doubted
  for note in [first, second] {
    expect note.body.starts_with(doubts) == (not doubted.is_empty())
  }

  premises =
    seats.map(seat => if seat is some(chair) and not doubted.has(chair) { seat } else { none })

  name = second.heading.words().get(1) else panic("the hint names nobody")
  guest = reader.guest_named(name)
  counting = "Count the chairs that are left for {name}. You can check your answer with this: "
  (nudging, answering) = (first.body.trim_prefix(doubts), second.body.trim_prefix(doubts))
  explained = expect_terms_explained(reader, nudging.trim_prefix(counting))
  found = if nudging.starts_with(counting) {
    expect explained.all(clue => clue.speaker == guest or clue.subject == guest)
    expect_last_chair(reader, premises, guest, answering)
  } else {
    expect_steps_to_follow(reader, premises, answering)
  }

  expect found.guest == guest and found.clues.all(clue => explained.has(clue))
  expect chairs_marked(nudged, '*').is_empty()
  expect chairs_marked(answered, '*') == found.chairs.filter(chair => not doubted.has(chair))
  expect reader.seats_on(answered) == seats

  if second.heading == "Hint: {name} has to move" {
    expect first.heading == "Hint: is {name} in the right chair? (h for the answer)"
    chair = seats[guest] else panic("{name} isn't seated")
    expect not found.chairs.has(chair)
    stand_up(edit played, chair)
  } else {
    expect first.heading == "Hint: where can {name} sit? (h for the answer)"
    expect found.chairs == [solution[guest]]
      and read_chart(answered).looks[solution[guest]].has_cursor
    expect second.heading == "Hint: {name} belongs in chair {solution[guest] + 1}"
    _ = reader.seat(edit played, guest, solution[guest])
  }

  found.clues
}

// Seats some guests at random, and then checks and follows each hint until the puzzle is won.
// Returns each answer's remarks.
fn check_every_hint(edit played: Game, reader: Student, seed: Int) -> List<List<Clue>> {
  var rng = random.new(seed), answers = List<List<Clue>>()
  solution = reader.seatings()[0]
  _ = reader.seat_at_random(edit played, edit rng, seed % 3 * solution.size / 3)
  for _ in 0..=2 * solution.size {
    shown = press(edit played, "h")
    heading = read_note(shown).heading
    if heading == "♥ Everyone is seated! ♥" { return answers }
    if heading.contains("can't both") {
      follow_clash(edit played, reader, shown)
    } else {
      answers.push(follow_deduction(edit played, reader, solution, shown))
    }
  }

  panic("the hints go around in circles")
}

test "each sentence of a hint is true, and each term is explained in its speaker's pattern" {
  level = each(Level.all)
  var longest = 0, has_crossed_families = false
  for seed in 0..9 {
    var played = fresh_game(seed, level)
    reader = study(edit played)
    for clues in check_every_hint(edit played, reader, seed) {
      longest = max(longest, clues.size)
      if clues.any(clue => reader.patterns_of(clue.speaker) != reader.patterns_of(clue.subject)) {
        has_crossed_families = true
      }
    }
  }

  // These puzzles have to include the cases in which a slip would show.
  expect longest >= if level is :mingling { 3 } else { level.min_steps }
  expect has_crossed_families == (level.hosts is :two_families)
}

test "in Crow and Omaha, each sentence of a hint is true, and hints lead to a win" {
  seed = each(0..10)
  var played = fresh_game(
    seed,
    each(Level.cousins, Level.family_of_twelve, Level.in_laws, Level.mingling),
    skewed_picks(seed),
  )
  reader = study(edit played)
  _ = check_every_hint(edit played, reader, seed)
}

// Seats guests in this order on level 5, seed 1, by their names and their chairs' numbers.
fn level_five_with(seated: [(Str, Size)]) -> Game {
  var played = fresh_game(1, :family_of_twelve)
  reader = study(edit played)
  for (name, number) in seated {
    _ = reader.seat(edit played, reader.guest_named(name), number - 1)
  }

  played
}

test "a hint treats a lucky guess just as it does an unlucky one" {
  var lucky = level_five_with([("Paul", 8)]), unlucky = level_five_with([("Paul", 1)])
  (right, wrong) = (press(edit lucky, "h"), press(edit unlucky, "h"))
  expect chairs_marked(right, '?') == [7] and chairs_marked(wrong, '?') == [0]
  expect read_note(right) == read_note(wrong) and read_note(right).body.starts_with(doubts)
  expect read_note(right).heading.starts_with("Hint: where can ")
    and not read_note(right).heading.contains("Paul")
}

test "a seat is borne out by seats that were filled after it" {
  seated: List<(Str, Size)> = [("Paul", 8), ("Seth", 3), ("Bo", 1), ("Omar", 5)]
    + [("Dora", 6), ("Tom", 7), ("Gus", 12), ("Ines", 2)]
  var played = level_five_with(seated)
  expect chairs_marked(press(edit played, "h"), '?') == []
  heading = read_note(press(edit played, "h")).heading
  expect heading.contains(" belongs in chair ")
    and seated.all(((name, _)) => not heading.contains(name))
}

test "a seat that's borne out isn't marked, though another is" {
  var played = level_five_with([("Ines", 2), ("Zoe", 6)])
  reader = study(edit played)
  expect chairs_marked(press(edit played, "h"), '?') == [5]
  heading = read_note(press(edit played, "h")).heading
  name = heading.words().get(1) else panic("the hint names nobody")
  expect heading
    == "Hint: {name} belongs in chair {reader.seatings()[0][reader.guest_named(name)] + 1}"
}

test "a seat that a deduction rules out is dealt with first" {
  var played = level_five_with([("Zoe", 2)])
  expect chairs_marked(press(edit played, "h"), '?') == [1]
  shown = read_note(press(edit played, "h"))
  expect shown.heading == "Hint: Zoe has to move"
    and shown.body.contains("Paul calls Zoe “daughter”.")
}

test "a hint marks just the seats that the screen doesn't bear out, and moves a guest if it can" (
  seed: u32,
) {
  var played = fresh_game(seed, each(Level.all)), rng = random.new(seed)
  reader = study(edit played)
  solution = reader.seatings()[0]

  // Any number of guests sit down, most of them rightly, and none where a remark would get a ✗.
  var seats: List<Size?> = solution.map(_ => none)
  for guest in rng.sample(List.filled_by(seats.size, id => Size(id)), rng.below(seats.size)) {
    chairs = reader.possible_chairs(seats, guest)
    chair = if chairs.has(solution[guest]) and rng.chance(0.8) {
      solution[guest]
    } else {
      rng.choice(chairs) else continue
    }

    seats[guest] = chair
    _ = reader.seat(edit played, guest, chair)
  }

  settled = seats_borne_out(reader, seats)
  shown = press(edit played, "h")
  expect chairs_marked(shown, '?')
    == seats.filter_map(seat => seat).filter(chair => not settled.has(chair)).sorted()
  expect read_note(shown).heading.contains("in the right chair?")
    == all_conclusions(reader, settled)
      .any(found => seats[found.guest] is some(chair) and not found.chairs.has(chair))
  _ = follow_deduction(edit played, reader, solution, shown)
}
