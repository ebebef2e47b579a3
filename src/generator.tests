import codec
import sha256
import ./samples { choice_of }
import ./textbook { shortest_path, textbook_term }

fn generated(seed: Int, number: level.Number, picks: [Pattern] = []) -> Puzzle {
  var rng = random.new(seed)
  generate(edit rng, level.numbered(number), choice_of(picks))
}

// Counts the seatings that fit by trying them all, with the textbook's terms and no deductions.
// The guests are tried in this order, and `seating` has the chairs of the first few.
fn count_seatings(
  told: Party,
  terms: [List<Text?>],
  order: [GuestId],
  edit seating: List<Size>,
) -> Int {
  guest = told.guests[order.get(seating.size) else return 1]
  tried = order[..seating.size + 1]
  links = told.remarks
    .filter(remark => remark.involves(order[seating.size]))
    .filter_map(
      remark => (
        try tried.find(remark.speaker),
        try tried.find(remark.subject),
        remark.term.gloss(),
      )
    )

  var count = 0
  for id, chair in told.tree.chairs {
    if seating.has(id) or chair.sex != guest.sex { continue }
    if guest.pattern is some(pattern) and pattern != chair.pattern { continue }
    seating.push(id)
    if links.all(((speaker, subject, term)) => terms[seating[speaker]][seating[subject]] == term) {
      count += count_seatings(told, terms, order, edit seating)
    }

    _ = seating.pop()
  }

  count
}

// Puts each guest soon after one who shares a remark with them, so that a wrong try fails early.
fn linked_order(told: Party) -> List<GuestId> {
  var order = List<GuestId>(), waiting = copy told.remarks
  while not waiting.is_empty() {
    at = waiting.find_where(remark => order.any(guest => remark.involves(guest))) else 0
    remark = waiting.remove(at)
    for guest in [remark.speaker, remark.subject] { order.push_unique(guest) }
  }

  expect order.size == told.guests.size
  order
}

fn expect_one_true_seating(found: Puzzle) {
  size = found.solution.size
  terms = List.filled_by(
    size,
    from => List.filled_by(size, to => textbook_term(found.party.tree, from, to)),
  )
  for remark in found.party.remarks {
    expect terms[found.solution[remark.speaker]][found.solution[remark.subject]]
      == remark.term.gloss()
  }

  var seating = List<Size>()
  expect count_seatings(found.party, terms, linked_order(found.party), edit seating) == 1
}

test "by the textbook, every remark is true and just one seating fits" {
  expect_one_true_seating(generated(each(0..3), each(1..=8)))
}

fn expect_to_suit_level(told: Party, number: level.Number) {
  wanted = level.numbered(number)
  expect told.guests.size == wanted.guest_count and told.tree.chairs.size == wanted.guest_count
  expect Set.of(told.guests.map(guest => guest.name[0])).size == told.guests.size
  expect Set.of(told.tree.chairs.map(chair => chair.pattern)).size
    == if number <= 5 { 1 } else { 2 }
  expect told.guests.all(guest => (guest.pattern is none) == (number == 8))
  expect deduction.solve(told, wanted.max_steps) is not none
    and deduction.solve(told, wanted.min_steps - 1) is none
  for guest in 0..told.guests.size { expect mentions(told, guest) > 0 }
}

test "each level has its guests, its patterns and its difficulty" {
  number = each(1..=8)
  told = generated(each(10..14), number).party
  expect_to_suit_level(told, number)
  expect told.tree.chairs.all(chair => chair.pattern is not :crow | :omaha)
}

// The pattern that's spoken on a newlywed's side, which is all whom they reach without their
// spouse.
fn pattern_on_side(drawn: Tree, newlywed: Sex) -> Pattern {
  host = drawn.chairs.find_where(chair => chair.heads == family.newlyweds and chair.sex == newlywed)
    else panic("both newlyweds come")
  side = drawn.chairs_where(chair => {
    shortest_path(drawn.chairs, host, chair) is some(path)
      and not (path.starts_with("H") or path.starts_with("W"))
  })

  expect side.all(chair => drawn.chairs[chair].pattern == drawn.chairs[host].pattern)
  drawn.chairs[host].pattern
}

fn expect_to_follow_choice(seed: Int, number: level.Number, picks: [Pattern]) {
  found = generated(seed, number, picks)
  drawn = found.party.tree
  expect_to_suit_level(found.party, number)
  expect_one_true_seating(found)

  (brides, grooms) = (pattern_on_side(drawn, :female), pattern_on_side(drawn, :male))
  expect brides == picks[0] and (grooms == brides) == (number <= 5)
  if number >= 6 and picks is [_, second] { expect grooms == second }

  for pattern in [brides, grooms].filter(spoken => spoken is :crow | :omaha) {
    about_cross_cousins = found.party.remarks.count(remark => {
      (from, to) = (found.solution[remark.speaker], found.solution[remark.subject])
      drawn.chairs[from].pattern == pattern
        and shortest_path(drawn.chairs, from, to) is some("FZS" | "FZD" | "MBS" | "MBD")
    })

    expect about_cross_cousins >= [0, 1, 1, 2, 2, 1, 1, 1][number - 1]
  }
}

test "any one pattern can be chosen on any level" {
  set_time_limit(120s)
  expect_to_follow_choice(each(0..2), each(1..=8), [each(Pattern.all)])
}

test "any pair can be chosen, and a family on its own speaks the first" {
  set_time_limit(120s)
  (first, second) = (each(Pattern.all), each(Pattern.all))
  if first == second { return }
  expect_to_follow_choice(6 * Int(first) + Int(second), each(2, 6, 7, 8), [first, second])
}

test "Crow and Omaha families speak of cross cousins, whatever the seed" (seed: u32) {
  expect_to_follow_choice(seed, 2 + seed % 4, [each(Pattern.crow, Pattern.omaha)])
}

test "with one pick, the groom's pattern may be any of the other five" {
  (first, wanted) = (each(Pattern.all), level.numbered(each(6..=8)))
  var rng = random.new(1)
  drawn = List.filled_by(100, _ => patterns_for(edit rng, wanted, choice_of([first])).1)
  expect Set.of(drawn) == Set.of(Pattern.all.filter(pattern => pattern != first))
}

test "a seed repeats its puzzle, and another seed doesn't" {
  expect generated(1, 5).party == generated(1, 5).party
  expect generated(1, 5).party != generated(2, 5).party
  expect generated(1, 6, [:crow]).party == generated(1, 6, [:crow]).party
}

// Sums up all that the student is told, in the first two puzzles of each of ten seeds.
fn fingerprint(number: level.Number) -> Text {
  var told = ""
  for seed in 0..10 {
    var rng = random.new(seed)
    for _ in 0..2 {
      found = generate(edit rng, level.numbered(number)).party
      told.add("{found.tree.chairs} {found.guests} {found.remarks}")
    }
  }

  codec.hex(sha256.sha256(told)).first_bytes(12)
}

test "with no choice, ten seeds give the puzzles that are recorded for them, on every level" {
  set_time_limit(120s)
  expect List.filled_by(8, index => fingerprint(index + 1)) == [
    "5a4514f24061", "4ad36ed18c4e", "1909c0d6ccf2", "d4919f35d1ce",
    "7c93b5d9b25b", "945f8c9461bb", "38075dbd0ec5", "098c4c2e1124",
  ]
}
