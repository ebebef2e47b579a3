// The phrases that the commentary and the hints share.
import ./glossary
import ./party { Party, Remark }
import ./tree { ChairId }

pub data Note {
  heading: Text,
  body: Text,
  offer: Text = "",  // What the student can ask for next. It follows the heading on the last page.
}

pub fn explain_term(told: Party, remark: Remark) -> Text {
  glossary.explain(told.possible_patterns(remark.speaker), remark.term)
}

// Says what a remark's two guests are to each other where they sit, if both are seated.
pub fn as_seated(told: Party, seats: [ChairId?], remark: Remark) -> Text? {
  (from, to) = (try seats[remark.speaker], try seats[remark.subject])
  (speaker, subject) = (told.guests[remark.speaker].name, told.guests[remark.subject].name)
  match told.tree.kin(from, to) {
    some(kin) => "As seated, {subject} is {speaker}'s {kin.describe()}."
    none => "As seated, {subject} is no close kin of {speaker}'s."
  }
}

// Returns "chair 3", or "chair 3, 4 or 7".
pub fn list_chairs(chairs: [ChairId]) -> Text {
  require chairs.size > 0

  numbers = chairs.map(chair => "{chair + 1}")
  if numbers is [only] { return "chair {only}" }
  "chair {numbers[..numbers.size - 1].join(", ")} or {numbers[numbers.size - 1]}"
}
