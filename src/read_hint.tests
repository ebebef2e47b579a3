// Reads a hint's sentences off the screen, and checks each of them as a student could.
import ./read_meaning { expect_explained, sentences }
import ./read_screen { read_chairs }
import ./student { Clue, Student }
import ./textbook { shortest_path, spell_out }

// Reads `Ada calls Bo “father”`, which has to be one of the remarks.
fn read_quote(reader: Student, sentence: Str) -> Clue? {
  (speaker, some(rest)) = sentence.cut_text(" calls ") else return none
  (subject, some(term)) = rest.cut_text(" “") else panic("“{sentence}” has no term")
  clue = reader.clue(speaker, subject, term.trim_suffix("”"))
  expect reader.clues.has(clue)
  clue
}

// Expects a text to quote remarks, and to explain each one's term in its speaker's patterns, unless
// it has just done so for another. Returns the remarks.
pub fn expect_terms_explained(reader: Student, text: Str) -> List<Clue> {
  var quoted = List<(Clue, Text)>()
  for sentence in sentences(text) {
    if read_quote(reader, sentence) is some(clue) {
      quoted.push((clue, ""))
    } else {
      quoted[quoted.size - 1].1.add("{sentence}. ")
    }
  }

  for index, (clue, explanation) in quoted {
    patterns = reader.patterns_of(clue.speaker)
    is_repeat = quoted[..index].any(((earlier, _)) => {
      earlier.term == clue.term and reader.patterns_of(earlier.speaker) == patterns
    })

    if not (is_repeat and explanation.is_empty()) {
      expect_explained(explanation, patterns, clue.term)
    }
  }

  expect not quoted.is_empty()
  quoted.map(((clue, _)) => clue)
}

// Returns the sentence that's true of a remark's two guests, or none if either is standing.
pub fn true_tie(reader: Student, seats: [Size?], clue: Clue) -> Text? {
  (from, to) = (try seats[clue.speaker], try seats[clue.subject])
  (speaker, subject) = (reader.guests[clue.speaker].name, reader.guests[clue.subject].name)
  if reader.terms[from][to] is none {
    return "As seated, {subject} is no close kin of {speaker}'s."
  }

  "As seated, {subject} is {speaker}'s {spell_out(try shortest_path(reader.chairs, from, to))}."
}

// What an answer has shown: that the guest is in one of these chairs, by way of these remarks.
pub data Conclusion { guest: Size, chairs: List<Size>, clues: List<Clue> }

fn free_chairs(reader: Student, seats: [Size?], guest: Size) -> List<Size> {
  reader.chairs_for(guest).filter(chair => not seats.has(chair))
}

// Keeps those of a guest's chairs from which a remark could be true, given the other guest's.
fn chairs_allowed(
  reader: Student,
  clue: Clue,
  guest: Size,
  own: [Size],
  others: [Size],
) -> List<Size> {
  own.filter(chair => {
    others.any(theirs => if guest == clue.speaker {
      reader.is_true(clue, chair, theirs)
    } else {
      reader.is_true(clue, theirs, chair)
    })
  })
}

// Expects each step of an answer to follow from the seats and from the steps before it.
pub fn expect_steps_to_follow(reader: Student, seats: [Size?], text: Str) -> Conclusion {
  var known: List<List<Size>?> = seats.map(seat => seat.map(chair => [chair]))
  var last: (Size, List<Size>)? = none, clues = List<Clue>()
  for pair in sentences(text).chunks(2) {
    clue = read_quote(reader, pair[0]) else panic("“{pair[0]}” isn't a remark")
    (given, some(outcome)) = pair[1].cut_text(", that leaves ") else panic("nothing follows")
    (left, some(name)) = outcome.cut_text(" for ") else panic("“{outcome}” has no guest")
    guest = reader.guest_named(name)
    expect (guest == clue.speaker or guest == clue.subject) and seats[guest] is none
    other = if guest == clue.speaker { clue.subject } else { clue.speaker }

    // It has to say what it takes for granted, and "just" says that it builds on an earlier step.
    if known[other] is some(chairs) {
      expect read_chairs(given.trim_prefix("With {reader.guests[other].name} in ")) == chairs
    } else {
      expect given == "Whichever free chair {reader.guests[other].name} takes"
    }

    expect left.starts_with("just ") == (known[guest] is not none)

    others = known[other] else free_chairs(reader, seats, other)
    own = known[guest] else free_chairs(reader, seats, guest)
    possible = chairs_allowed(reader, clue, guest, own, others)
    expect read_chairs(left.trim_prefix("just ")) == possible
    known[guest] = possible
    last = (guest, possible)
    clues.push(clue)
  }

  (guest, chairs) = last else panic("the answer has no steps")
  Conclusion { guest, chairs, clues }
}

// Expects an answer to say truly that a guest has one chair left.
pub fn expect_last_chair(reader: Student, seats: [Size?], guest: Size, text: Str) -> Conclusion {
  chairs = free_chairs(reader, seats, guest)
  expect chairs.size == 1
  noun = if reader.guests[guest].sex is :female { "woman" } else { "man" }
  side = reader.guests[guest].pattern.map(pattern => " on the {pattern.title} side") else ""
  expect text == "Only chair {chairs[0] + 1} is still free for a {noun}{side}."
  Conclusion { guest, chairs, clues: [] }
}

// Returns all that a hint's kind of deduction can show from these seats. It has three remarks at
// most, and each narrows a standing guest's chairs, and involves the guest who was narrowed last.
pub fn all_conclusions(reader: Student, seats: [Size?]) -> List<Conclusion> {
  options = List.filled_by(seats.size, guest => {
    if seats[guest] is some(chair) {
      List.filled(1, chair)
    } else {
      free_chairs(reader, seats, guest)
    }
  })

  var found = List<Conclusion>()
  for guest, chairs in options {
    if seats[guest] is none { found.push(Conclusion { guest, chairs, clues: [] }) }
  }

  found + conclusions_after(reader, options, none)
}

fn conclusions_after(
  reader: Student,
  options: [List<Size>],
  last: Conclusion?,
) -> List<Conclusion> {
  var found = List<Conclusion>()
  for clue in reader.clues {
    if last is some(link) and link.guest != clue.speaker and link.guest != clue.subject { continue }
    for guest in [clue.speaker, clue.subject] {
      chairs = chairs_allowed(
        reader,
        clue,
        guest,
        options[guest],
        options[clue.speaker + clue.subject - guest],
      )
      if chairs == options[guest] { continue }
      next = Conclusion { guest, chairs, clues: (last?.clues else []) + [clue] }
      if next.clues.size < 3 {
        var narrowed = copy options
        narrowed[guest] = chairs
        found.append(conclusions_after(reader, narrowed, next))
      }

      found.push(next)
    }
  }

  found
}

// Returns the seats that follow from a blank tree, or from others of them that do.
pub fn seats_borne_out(reader: Student, seats: [Size?]) -> List<Size?> {
  var settled: List<Size?> = seats.map(_ => none)
  loop {
    before = copy settled
    for found in all_conclusions(reader, before) {
      if found.chairs is [only] and seats[found.guest] == only { settled[found.guest] = only }
    }

    if settled == before { return settled }
  }
}
