// Makes fresh puzzles. It only proposes them, and `Puzzle.of` decides whether one is sound.
import random { Rng }
import ./choice { Choice }
import ./deduction
import ./family { Family }
import ./kinship { Pattern, Sex }
import ./level { Level }
import ./party { Guest, GuestId, Party, Remark }
import ./puzzle { Puzzle }
import ./tree { ChairId, Tree }

// A woman's name and a man's for each initial. An initial is the key that seats its guest, so H, N,
// Q, U and X are left for commands.
const names: [(Str, Str); 21] = [
  ("Ada", "Amir"),
  ("Bea", "Bo"),
  ("Cleo", "Cal"),
  ("Dora", "Dev"),
  ("Eve", "Emil"),
  ("Fay", "Finn"),
  ("Gia", "Gus"),
  ("Ines", "Ivan"),
  ("June", "Joel"),
  ("Kira", "Kofi"),
  ("Lena", "Luis"),
  ("Mei", "Max"),
  ("Olga", "Omar"),
  ("Pia", "Paul"),
  ("Rosa", "Ravi"),
  ("Sara", "Seth"),
  ("Tess", "Tom"),
  ("Vera", "Vito"),
  ("Wren", "Walt"),
  ("Yara", "Yuri"),
  ("Zoe", "Zack"),
]

// The patterns that two families draw from if none is chosen. Their order is part of what a seed
// means.
const climb_patterns: List<Pattern> = [:eskimo, :hawaiian, :iroquois, :sudanese]

// Thirteen chairs side by side is what a terminal of 80 columns can show.
const max_tree_column = 24

// A newlywed and both of their parents always come. A family's other relatives are drawn at random.
const core_family_size = 3

// If this many remarks for each guest don't settle the seating, it's quicker to try another tree.
const max_remarks_per_guest = 4

// More trades make a better puzzle, and a longer wait for it.
const trades_per_guest = 4

// This outweighs what a trade could gain by giving up a remark that the level needs.
const missing_remark_penalty = 100

pub fn generate(edit rng: Rng, wanted: Level, chosen: Choice = choice.usual_climb) -> Puzzle {
  claim chosen.is_spoken_on(result.party.tree, wanted)

  // The patterns are drawn just once, or those that are easiest to make a puzzle of would dominate.
  (first, second) = patterns_for(edit rng, wanted, chosen)
  loop {
    drawn = random_tree(edit rng, wanted, first, second)
    if family.last_column(drawn.chairs) > max_tree_column { continue }
    found = propose(edit rng, wanted, drawn) else continue
    if is_worth_playing(found, wanted) { return found }
  }
}

// Returns the bride's family's pattern and the groom's. A family on its own speaks the first, and
// has no use for the second. The draws are made for it anyway, since skipping one would shift every
// random number after it, and so change the puzzles that a seed gives.
fn patterns_for(edit rng: Rng, wanted: Level, chosen: Choice) -> (Pattern, Pattern) {
  match chosen.picks {
    [first, second] => (first, second)
    [first] => {
      others = Pattern.all.filter(pattern => pattern != first)
      (first, others[rng.below(others.size)])
    }
    else => {
      drawn = rng.sample(climb_patterns, 2)
      (if wanted.hosts is :one_family(usual, _) { usual } else { drawn[0] }, drawn[1])
    }
  }
}

fn random_tree(edit rng: Rng, wanted: Level, first: Pattern, second: Pattern) -> Tree {
  if wanted.hosts is :one_family(_, reach) {
    newlywed = Sex.all[rng.below(2)]

    // One more guest isn't a relative: the newlywed's partner, who comes alone.
    relative_count = wanted.guest_count - core_family_size - 1
    return family.one_family_tree(Family.random(edit rng, newlywed, first, reach, relative_count))
  }

  // Each family brings half of the guests.
  relative_count = wanted.guest_count / 2 - core_family_size
  left = Family.random(edit rng, :female, first, :one_wing, relative_count)
  right = Family.random(edit rng, :male, second, :one_wing, relative_count)
  family.two_family_tree(left, right)
}

fn propose(edit rng: Rng, wanted: Level, take drawn: Tree) -> Puzzle? {
  claim if result is some(found) { found.party.tree == old drawn }

  var seating = List.filled_by(drawn.chairs.size, chair => ChairId(chair))
  rng.shuffle(edit seating)
  initials = rng.sample(names, seating.size).sorted()
  guests = List.filled_by(seating.size, guest => {
    chair = drawn.chairs[seating[guest]]
    Guest {
      name: if chair.sex is :female { initials[guest].0 } else { initials[guest].1 },
      sex: chair.sex,
      pattern: if wanted.hosts is :mingled_families { none } else { chair.pattern },
    }
  })

  var draft = Party { tree: drawn, guests, remarks: [] }
  pool = true_remarks(edit rng, draft.tree, seating)
  if missing_skewed_remarks(draft.tree, seating, pool, wanted) > 0 { return none }
  if not add_enough_remarks(edit draft, pool, wanted.max_steps) { return none }
  drop_spare_remarks(edit draft, wanted.max_steps)
  improve(edit rng, edit draft, seating, pool, wanted)
  draft.remarks.sort_by(remark => (remark.speaker, remark.subject))
  Puzzle.of(draft)
}

// Returns all that the guests could say, in a random order that favors the telling remarks.
fn true_remarks(edit rng: Rng, drawn: Tree, seating: [ChairId]) -> List<Remark> {
  var ranked = List<(Int, Remark)>()
  for speaker, from in seating {
    for subject, to in seating {
      term = drawn.term(from, to) else continue
      ranked.push((rng.below(rank_spread(drawn, from, to)), Remark { speaker, subject, term }))
    }
  }

  ranked.sorted_by(((rank, _)) => rank).map(((_, remark)) => remark)
}

// A remark's rank is drawn from below this number, and low ranks are used first. So the more that a
// remark teaches about its pattern, the earlier it tends to come, though any remark can be first.
// It's the ratios that favor a remark, but changing a number at all changes a seed's puzzles.
fn rank_spread(drawn: Tree, from: ChairId, to: ChairId) -> Int {
  if drawn.is_skewed(from, to) {
    50  // A Crow or Omaha cross cousin, whom the level may need a remark about.
  } else if is_misleading(drawn, from, to) {
    200  // Such as "father" for an uncle.
  } else if is_collateral(drawn, from, to) {
    400  // Any other aunt, uncle, cousin, niece or nephew.
  } else {
    1000  // Close kin and in-laws, on whom the patterns agree.
  }
}

// Aunts, uncles, cousins, nieces and nephews are where the patterns differ.
fn is_collateral(drawn: Tree, from: ChairId, to: ChairId) -> Bool {
  drawn.kin(from, to) is some(kin)
    and Pattern.eskimo.term(drawn.chairs[from].sex, kin) is :cousin
      | :word(:aunt_or_uncle | :niece_or_nephew, _)
}

// Returns whether the term would fool an English speaker, as "father" for an uncle does.
fn is_misleading(drawn: Tree, from: ChairId, to: ChairId) -> Bool {
  drawn.is_skewed(from, to)
    or (drawn.term(from, to) is some(:word(:parent | :sibling | :child, _))
      and is_collateral(drawn, from, to))
}

// Adds remarks until everyone can be seated and is mentioned. Returns false if that fails.
fn add_enough_remarks(edit draft: Party, pool: [Remark], steps: Size) -> Bool {
  var seats = draft.nobody_seated()
  for remark in pool {
    is_needed = [remark.speaker, remark.subject].any(
      guest => seats[guest] is none or mentions(draft, guest) == 0
    )
    if not is_needed { continue }
    if draft.remarks.size == max_remarks_per_guest * seats.size { return false }
    draft.remarks.push(remark)
    deduction.seat_by_deduction(draft, edit seats, steps)
  }

  seats.all(seat => seat is not none)
}

// The latest remarks are the dullest, so they go first. Each guest keeps a mention, so that a hint
// about them always has a term to explain.
fn drop_spare_remarks(edit draft: Party, steps: Size) {
  for index in reverse 0..draft.remarks.size {
    remark = draft.remarks.remove(index)
    is_spare = mentions(draft, remark.speaker) > 0
      and mentions(draft, remark.subject) > 0
      and deduction.solve(draft, steps) is not none
    if not is_spare { draft.remarks.insert(index, remark) }
  }
}

// A first draft mostly unravels one easy remark at a time. This trades a few remarks for others,
// again and again, and keeps each trade that doesn't make the puzzle duller.
fn improve(edit rng: Rng, edit draft: Party, seating: [ChairId], pool: [Remark], wanted: Level) {
  var best = interest(draft, seating, wanted)
  for _ in 0..trades_per_guest * seating.size {
    kept = copy draft.remarks
    rng.shuffle(edit draft.remarks)
    draft.remarks = rng.sample(pool, 2).filter(remark => not kept.has(remark)) + draft.remarks
    drop_spare_remarks(edit draft, wanted.max_steps)
    score = interest(draft, seating, wanted)
    if score >= best { best = score } else { draft.remarks = kept }
  }
}

// Scores the long deductions that a puzzle calls for, and the remarks that show off its patterns.
fn interest(draft: Party, seating: [ChairId], wanted: Level) -> Int {
  var score = 0, seats = draft.nobody_seated()
  while deduction.next_seat(draft, seats, wanted.max_steps) is some(found) {
    score += found.steps.size.pow(2)
    seats[found.guest] = found.chairs[0]
  }

  for remark in draft.remarks {
    (from, to) = (seating[remark.speaker], seating[remark.subject])
    if is_collateral(draft.tree, from, to) { score += 1 }
    if is_misleading(draft.tree, from, to) { score += 1 }
  }

  score
    - missing_remark_penalty * missing_skewed_remarks(draft.tree, seating, draft.remarks, wanted)
}

fn mentions(draft: Party, guest: GuestId) -> Int {
  draft.remarks.count(remark => remark.involves(guest))
}

// A puzzle has to be as hard as its level, and show off each of its patterns.
fn is_worth_playing(found: Puzzle, wanted: Level) -> Bool {
  if deduction.solve(found.party, wanted.min_steps - 1) is not none { return false }
  if wanted.hosts is :one_family(_, :household) { return true }

  drawn = found.party.tree
  if missing_skewed_remarks(drawn, found.solution, found.party.remarks, wanted) > 0 { return false }
  pairs = found.party.remarks.map(
    remark => (found.solution[remark.speaker], found.solution[remark.subject])
  )
  drawn.patterns().all(pattern => {
    spoken = pairs.filter(((from, _)) => drawn.chairs[from].pattern == pattern)
    spoken.count(((from, to)) => is_collateral(drawn, from, to)) >= 2
      and (pattern is :eskimo | :sudanese
        or spoken.count(((from, to)) => is_misleading(drawn, from, to)) >= 2)
  })
}

// How many more remarks about cross cousins the level needs from its Crow and Omaha families.
fn missing_skewed_remarks(
  drawn: Tree,
  seating: [ChairId],
  remarks: [Remark],
  wanted: Level,
) -> Int {
  drawn.patterns().filter(pattern => pattern.is_skewed()).sum(pattern => {
    made = remarks.count(remark => {
      (from, to) = (seating[remark.speaker], seating[remark.subject])
      drawn.chairs[from].pattern == pattern and drawn.is_skewed(from, to)
    })

    max(wanted.min_skewed_remarks - made, 0)
  })
}
