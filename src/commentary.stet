// What the game says to the student, below the remarks.
import ./attempt { Attempt, Change }
import ./family
import ./game { Departure, Game, Message }
import ./glossary
import ./hint_text
import ./introduction
import ./kinship { Sex }
import ./light { Light }
import ./party { GuestId, Party, Remark }
import ./puzzle { Puzzle }
import ./tree { ChairId, Tree }
import ./phrases { Note }

pub fn note(played: Game, message: Message) -> Note {
  told = played.current.puzzle.party
  match message {
    :welcome => introduction.note(played.current.level, told.tree.chairs[0].pattern)
    :usual if played.light is some(shining) => about_light(told.tree, shining)
    :usual => Note {
      heading: chair_heading(played.current),
      body: about_remark(played.current, told.remarks[played.current.selected_remark]),
    }
    :nudge(given) => hint_text.nudge(told, given)
    :answer(given) => hint_text.answer(told, given)
    :unsuitable(guest, chair) => Note {
      heading: "Not that chair",
      body: why_unsuitable(told, guest, chair),
    }
    :occupied(sitter) => Note {
      heading: "That chair is taken",
      body: "Press x to have {told.guests[sitter].name} stand up before you pencil in a guess.",
    }
    :undone(change) => Note {
      heading: "Undone: {describe_change(told, change)}",
      body: "U puts it back.",
    }
    :redone(change) => Note {
      heading: "Redone: {describe_change(told, change)}",
      body: "u takes it back again.",
    }
    :confirming(departure) => Note {
      heading: if departure is :quit { "Quit?" } else { "Start another puzzle?" },
      body: "{what_is_at_stake(played, departure)} {how_to_answer(played, departure)}",
    }
    :returned => Note {
      heading: "Back to the puzzle that you left",
      body: "It's unsolved, and just as you left it. < returns to the other one.",
    }
    :nothing_kept => Note {
      heading: "Nothing to go back to",
      body: "You haven't left a puzzle yet. Once you have, < brings it back.",
    }
    :misseated => Note {
      heading: "Everyone has a chair, but there's muttering",
      body: "A remark that's marked ✗ isn't true of this seating. Press h to see why.",
    }
    :solved => Note { heading: "♥ Everyone is seated! ♥", body: toast(played) }
  }
}

// Says whose chair the cursor is on, and lists its guesses, since a small chair may not show all.
fn chair_heading(current: Attempt) -> Text {
  told = current.puzzle.party
  heading = "Chair {current.cursor + 1}: {describe_chair(told.tree, current.cursor)}"
  guesses = current.board.guesses_at(current.cursor).map(guest => told.guests[guest].name)
  if guesses.is_empty() { heading } else { "{heading} ({guesses.join("? ")}?)" }
}

pub table newlywed_title(sex: Sex) -> Str {
  :female => "bride"
  :male   => "groom"
}

// Names a chair from the newlywed whose family it's in, as in "the bride's father's brother".
pub fn describe_chair(drawn: Tree, chair: ChairId) -> Text {
  if drawn.chairs[chair].heads == family.newlyweds {
    return "the {newlywed_title(drawn.chairs[chair].sex)}"
  }

  host = family.hosts(drawn)
      .first_where(newlywed => drawn.chairs[newlywed].pattern == drawn.chairs[chair].pattern)
    else panic("each family has a newlywed")
  kin = drawn.kin(host, chair) else panic("only a newlywed's relatives are invited")
  "the {newlywed_title(drawn.chairs[host].sex)}'s {kin.describe()}"
}

fn describe_change(told: Party, change: Change) -> Text {
  match change {
    :seat(guest, chair) => "seating {told.guests[guest].name} in chair {chair + 1}"
    :pencil(guess) => "pencilling {told.guests[guess.guest].name} in chair {guess.chair + 1}"
    :rub_out(guess) => "rubbing {told.guests[guess.guest].name} out of chair {guess.chair + 1}"
    :clear(chair) => "clearing chair {chair + 1}"
  }
}

// Says what leaving would do to the unfinished work in each puzzle.
fn what_is_at_stake(played: Game, departure: Departure) -> Text {
  var sentences = List<Text>()
  if played.current.has_unfinished_work() {
    sentences.push(fate_of_seating(departure, played.current.can_redo()))
  }

  if played.has_kept_work() {
    sentences.push("Your unfinished work on the puzzle that you last left will be lost.")
  }

  sentences.join(" ")
}

table fate_of_seating(departure: Departure, can_redo: Bool) -> Text {
  :quit | true  => "This seating will be lost, with all that U could put back."
  :quit | false => "This seating will be lost."
  _     | true  => "< will bring this seating back, with all that U could put back."
  _     | false => "< will bring this seating back."
}

fn how_to_answer(played: Game, departure: Departure) -> Text {
  if not departure.needs_yes() {
    "Press Enter to go ahead, or Esc to stay."
  } else if played.has_kept_work() {
    "Press y to go ahead, Esc to stay, or < to return to that puzzle."
  } else {
    "Press y to go ahead, or Esc to stay."
  }
}

// What the student can do about a window that's too small. The way that loses work comes last.
pub fn ways_out(played: Game) -> Text {
  has_work = played.asks_before_leaving()
  if played.kept is none and not has_work { return "Make it larger, or press Ctrl-C to quit." }

  staying = if played.kept is none {
    "Make it larger."
  } else if played.chooser is none {
    "Make it larger, or press < to go back to the puzzle that you last left."
  } else {
    "Make it larger. Then Esc closes the chooser, and < goes back to the puzzle that you last left."
  }

  "{staying} Ctrl-C quits{if has_work { ", and loses your unfinished work" } else { "" }}."
}

fn about_remark(current: Attempt, remark: Remark) -> Text {
  explanation = phrases.explain_term(current.puzzle.party, remark)
  if phrases.as_seated(current.puzzle.party, current.board.seats, remark) is some(actual) {
    "{explanation} {actual}"
  } else {
    explanation
  }
}

fn about_light(drawn: Tree, shining: Light) -> Note {
  (term, number, lit) = (shining.term.gloss(), shining.chair + 1, shining.lit_chairs(drawn))
  found = if lit.is_empty() { "nobody" } else { phrases.list_chairs(lit) }
  match shining.aim {
    :outward => Note {
      heading: "From chair {number}, “{term}” could mean {found}",
      body: glossary.explain([drawn.chairs[shining.chair].pattern], shining.term),
    }
    :inward => Note {
      heading: "Chair {number} is “{term}” to {found}",
      body: glossary.explain(drawn.patterns(), shining.term),
    }
  }
}

fn why_unsuitable(told: Party, id: GuestId, chair_id: ChairId) -> Text {
  (guest, chair) = (told.guests[id], told.tree.chairs[chair_id])
  if guest.sex != chair.sex {
    "{guest.name} is a {guest.sex.noun}, and chair {chair_id + 1} "
      + "is for a {chair.sex.noun} ({chair.sex.symbol})."
  } else {
    "Chair {chair_id + 1} belongs to the {chair.pattern.title} family, "
      + "and {guest.name} came with the other one."
  }
}

fn toast(played: Game) -> Text {
  onward = if played.current.level.next() == played.current.level {
    "another wedding, or 0 to choose which patterns to practise"
  } else {
    "the next level"
  }

  "{revelation(played.current.puzzle)} Raise a glass, and press Enter for {onward}."
}

// Gives away a relative who wasn't what they were called, if the puzzle had one. A Crow or Omaha
// cross cousin comes first.
fn revelation(solved: Puzzle) -> Text {
  (told, solution) = (solved.party, solved.solution)
  skewed = told.remarks.filter(
    remark => told.tree.is_skewed(solution[remark.speaker], solution[remark.subject])
  )
  for remark in skewed + told.remarks {
    kin = told.tree.kin(solution[remark.speaker], solution[remark.subject])
      else panic("a remark is about kin")
    is_merged = remark.term is :word(:parent | :sibling | :child, _) and not kin.is_immediate()
    if is_merged or skewed.has(remark) {
      (speaker, subject) = (told.guests[remark.speaker], told.guests[remark.subject])
      return "So {subject.name}, whom {speaker.name} calls “{remark.term.gloss()}”, "
        + "is {speaker.sex.possessive} {kin.describe()}."
    }
  }

  "Every remark rings true."
}
