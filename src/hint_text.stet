// Puts a hint into words. The nudge says where to look and explains the terms, and the answer works
// the deduction through.
import ./deduction { Deduction }
import ./hint { Hint }
import ./party { Party, Remark }
import ./phrases { Note, as_seated, explain_term, list_chairs }

const answer_offer = " (h for the answer)"

pub fn nudge(told: Party, given: Hint) -> Note {
  remarks = given.remarks(told).map(index => told.remarks[index])
  var lines = preface(given), explained = Set<Text>()
  if given.finding is :placed(found) and found.steps.is_empty() {
    lines.push(
      "Count the chairs that are left for {told.guests[found.guest].name}. "
        + "You can check your answer with this:"
    )
  }

  for remark in remarks {
    explanation = explain_term(told, remark)
    lines.push(
      if explained.has(explanation) {
        quote(told, remark)
      } else {
        "{quote(told, remark)} {explanation}"
      }
    )
    explained.add(explanation)
  }

  heading = match given.finding {
    :clash(_) => {
      lines.push(
        as_seated(told, given.premises, remarks[0]) else panic("a clash is between seated guests")
      )
      names = given.doubted.map(guest => told.guests[guest].name).join(" and ")
      "Hint: {names} can't both be in the right chairs"
    }
    :ruled_out(found) => "Hint: is {told.guests[found.guest].name} in the right chair?"
    :placed(found) => "Hint: where can {told.guests[found.guest].name} sit?"
  }

  offer = if given.deduction() is none { "" } else { answer_offer }
  Note { heading, body: lines.join("\n"), offer }
}

pub fn answer(told: Party, given: Hint) -> Note {
  found = given.deduction() else return nudge(told, given)
  name = told.guests[found.guest].name
  heading = if given.finding is :placed(_) {
    "Hint: {name} belongs in {list_chairs(found.chairs)}"
  } else {
    "Hint: {name} has to move"
  }

  Note { heading, body: (preface(given) + reasoning(told, given, found)).join("\n") }
}

fn preface(given: Hint) -> List<Text> {
  if given.doubted.is_empty() or given.finding is :clash(_) { return [] }
  ["Any seat that's marked ? isn't settled yet, so count it as free."]
}

fn reasoning(told: Party, given: Hint, found: Deduction) -> List<Text> {
  if found.steps.is_empty() {
    guest = told.guests[found.guest]
    family = if guest.pattern is some(pattern) and told.tree.patterns().size > 1 {
      " on the {pattern.title} side"
    } else {
      ""
    }

    return ["Only {list_chairs(found.chairs)} is still free for a {guest.sex.noun}{family}."]
  }

  // What has been said so far about where each guest is.
  var known = given.premises.map(seat => seat.map(chair => list_chairs([chair])))
  var lines = List<Text>()
  for step in found.steps {
    remark = told.remarks[step.remark]
    other = if step.guest == remark.speaker { remark.subject } else { remark.speaker }
    given_that = match known[other] {
      some(chairs) => "With {told.guests[other].name} in {chairs}"
      none => "Whichever free chair {told.guests[other].name} takes"
    }

    name = told.guests[step.guest].name
    only = if known[step.guest] is none { "" } else { "just " }
    lines.push(
      "{quote(told, remark)} {given_that}, that leaves {only}{list_chairs(step.chairs)} for {name}."
    )
    known[step.guest] = list_chairs(step.chairs)
  }

  lines
}

fn quote(told: Party, remark: Remark) -> Text {
  (speaker, subject) = (told.guests[remark.speaker].name, told.guests[remark.subject].name)
  "{speaker} calls {subject} “{remark.term.gloss()}”."
}
