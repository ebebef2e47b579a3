import random
import ./generator
import ./level { Level }
import ./puzzle { Puzzle }
import ./samples { sample_party }
import ./textbook { textbook_term }

test "a false remark is pointed out first" {
  found = find(sample_party(), [2, 0, none, none, none, none])
  expect found.finding == :clash(0) and found.doubted == [0, 1]
}

test "a wrong seat is ruled out, and isn't built on" {
  found = find(sample_party(), [none, none, 2, 0, none, none])
  expect found.finding is :ruled_out(Deduction { guest: 3, .. })
  expect found.doubted == [3] and found.premises == [none, none, 2, none, none, none]
}

// Works a deduction through as a student would, with the textbook and just what's on the screen.
fn expect_to_follow(told: Party, seats: [ChairId?], found: Deduction) {
  var options = List.filled_by(seats.size, id => told.tree.chairs_where(chair => {
    (guest, place) = (told.guests[id], told.tree.chairs[chair])
    is_suitable = guest.sex == place.sex and (guest.pattern else place.pattern) == place.pattern
    if seats[id] is some(seat) { chair == seat } else { is_suitable and not seats.has(chair) }
  }))

  for step in found.steps {
    remark = told.remarks[step.remark]
    var possible = List<ChairId>()
    for from in options[remark.speaker] {
      for to in options[remark.subject] {
        if textbook_term(told.tree, from, to) != remark.term.gloss() { continue }
        possible.push_unique(if step.guest == remark.speaker { from } else { to })
      }
    }

    expect remark.involves(step.guest) and possible.sorted() == step.chairs
    options[step.guest] = step.chairs
  }

  expect found.steps.size <= 3 and options[found.guest] == found.chairs
}

test "from any start, right or wrong, doing as the hints say solves the puzzle" {
  var rng = random.new(each(0..6))
  played = generator.generate(edit rng, each(Level.all))
  told = played.party
  for _ in 0..4 {
    var seats = told.nobody_seated(), turns = 0
    for _ in 0..rng.below(seats.size) {
      guest = rng.below(seats.size)
      chair = if rng.chance(0.5) { played.solution[guest] } else { rng.below(seats.size) }
      if not seats.has(chair) and told.guests[guest].suits(told.tree.chairs[chair]) {
        seats[guest] = chair
      }
    }

    while seats != played.solution.map(chair => some(chair)) {
      found = find(played.party, seats)
      expect not found.remarks(told).is_empty()
      for guest, premise in found.premises { expect premise is none or premise == seats[guest] }
      match found.finding {
        :clash(_) => {
          expect found.doubted.any(guest => seats[guest] != played.solution[guest])
          for guest in found.doubted { seats[guest] = none }
        }
        :ruled_out(reasoning) => {
          expect_to_follow(told, found.premises, reasoning)
          expect seats[reasoning.guest] is some(chair) and not reasoning.chairs.has(chair)
          seats[reasoning.guest] = none
        }
        :placed(reasoning) => {
          expect_to_follow(told, found.premises, reasoning)
          expect reasoning.chairs == [played.solution[reasoning.guest]]
          if seats.find(reasoning.chairs[0]) is some(sitter) { seats[sitter] = none }
          seats[reasoning.guest] = reasoning.chairs[0]
        }
      }

      turns += 1
      expect turns <= 2 * seats.size
    }
  }
}

// A wrong seat is never built on, so these give all the premises that a puzzle's hints can have.
fn expect_a_hint(played: Puzzle, is_seated: fn(GuestId) -> Bool) {
  seats: Seats = List.filled_by(played.solution.size, guest => {
    if is_seated(guest) { played.solution[guest] } else { none }
  })

  if seats.has(none) { expect find(played.party, seats).finding is :placed(_) }
}

test "up to level 5, there's a hint whichever guests have been seated rightly" {
  var rng = random.new(each(0..3))
  played = generator.generate(edit rng, level.numbered(each(1..=5)))
  for chosen in 0..1 << played.solution.size {
    expect_a_hint(played, guest => ((chosen >> guest) & 1) == 1)
  }
}

test "in a larger party, there's a hint for guests who were seated rightly at random" (seed: u32) {
  var rng = random.new(seed)
  played = generator.generate(edit rng, level.numbered(6 + rng.below(3)))
  for count in 0..played.solution.size {
    chairs = rng.sample(played.solution, count)
    expect_a_hint(played, guest => chairs.has(played.solution[guest]))
  }
}
