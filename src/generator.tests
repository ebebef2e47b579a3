import codec
import sha256
import ./textbook { textbook_term }

fn generated(seed: Int, number: level.Number) -> Puzzle {
  var rng = random.new(seed)
  generate(edit rng, level.numbered(number))
}

// Counts the seatings that fit by trying them all, with the textbook's terms and no deductions.
fn count_seatings(told: Party, terms: [List<Text?>], edit seating: List<Size>) -> Int {
  guest = told.guests.get(seating.size) else return 1
  var count = 0
  for id, chair in told.tree.chairs {
    if seating.has(id) or chair.sex != guest.sex { continue }
    if guest.pattern is some(pattern) and pattern != chair.pattern { continue }
    seating.push(id)
    is_consistent = told.remarks.all(remark => {
      max(remark.speaker, remark.subject) != seating.size - 1
        or terms[seating[remark.speaker]][seating[remark.subject]] == remark.term.gloss()
    })

    if is_consistent { count += count_seatings(told, terms, edit seating) }
    _ = seating.pop()
  }

  count
}

test "by the textbook, every remark is true and just one seating fits" {
  found = generated(each(0..3), each(1..=8))
  size = found.solution.size
  terms = List.filled_by(
    size,
    from => List.filled_by(size, to => textbook_term(found.party.tree, from, to)),
  )
  for remark in found.party.remarks {
    expect terms[found.solution[remark.speaker]][found.solution[remark.subject]]
      == remark.term.gloss()
  }

  var seating = List<Size>()
  expect count_seatings(found.party, terms, edit seating) == 1
}

test "each level has its guests, its patterns and its difficulty" {
  number = each(1..=8)
  wanted = level.numbered(number)
  told = generated(each(10..14), number).party
  expect told.guests.size == wanted.guest_count and told.tree.chairs.size == wanted.guest_count
  expect Set.of(told.guests.map(guest => guest.name[0])).size == told.guests.size
  expect Set.of(told.tree.chairs.map(chair => chair.pattern)).size
    == if number <= 5 { 1 } else { 2 }
  expect told.guests.all(guest => (guest.pattern is none) == (number == 8))
  expect deduction.solve(told, wanted.max_steps) is not none
    and deduction.solve(told, wanted.min_steps - 1) is none
  for guest in 0..told.guests.size { expect mentions(told, guest) > 0 }
}

test "a seed repeats its puzzle, and another seed doesn't" {
  expect generated(1, 5).party == generated(1, 5).party
  expect generated(1, 5).party != generated(2, 5).party
}

// Sums up all that the student is told, in the first two puzzles of each of ten seeds.
fn fingerprint(number: level.Number) -> Text {
  var told = ""
  for seed in 0..10 {
    var rng = random.new(seed)
    for _ in 0..2 {
      found = generate(edit rng, level.numbered(number)).party
      told.add("{found.tree.chairs} {found.guests} {found.remarks}")
    }
  }

  codec.hex(sha256.sha256(told)).first_bytes(12)
}

test "each seed gives the puzzles that it always has" {
  expect List.filled_by(8, index => fingerprint(index + 1)) == [
    "5a4514f24061", "4ad36ed18c4e", "1909c0d6ccf2", "d4919f35d1ce",
    "7c93b5d9b25b", "945f8c9461bb", "38075dbd0ec5", "098c4c2e1124",
  ]
}
