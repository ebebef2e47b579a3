// What each term means, in words. The pieces are put together so that one entry serves both sexes.
import ./kinship { Pattern, Role, Sex, Term }

// Returns none if the pattern has no such term.
pub fn meaning(pattern: Pattern, term: Term) -> Text? {
  match (pattern, term) {
    (:crow | :omaha, :word(role, sex)) if cross_cousin_called(pattern, role, sex) is some(cousin) =>
      with_one_more(try word_meaning(pattern, role, sex), cousin)
    (:sudanese, :description(_)) => "just what it says, and nobody else"
    (:eskimo, :cousin) => "a child of any aunt or uncle"
    (:iroquois, :cousin) => "a child of one's father's sister or mother's brother"
    (_, :word(role, sex)) => word_meaning(pattern, role, sex)
    else => none
  }
}

// The cross cousin whom a word covers, besides those whom it covers in Iroquois.
table cross_cousin_called(pattern: Pattern, role: Role, sex: Sex) -> Text? {
  :crow  | :parent          | :male   => "father's sister's son"
  :crow  | :aunt_or_uncle   | :female => "father's sister's daughter"
  :crow  | :child           | _       => "a man's mother's brother's {Role.child.gloss(sex)}"
  :crow  | :niece_or_nephew | _       => "a woman's mother's brother's {Role.child.gloss(sex)}"
  :omaha | :parent          | :female => "mother's brother's daughter"
  :omaha | :aunt_or_uncle   | :male   => "mother's brother's son"
  :omaha | :child           | _       => "a woman's father's sister's {Role.child.gloss(sex)}"
  :omaha | :niece_or_nephew | _       => "a man's father's sister's {Role.child.gloss(sex)}"
  _      | _                | _       => none
}

// Adds to a list of relatives. The newcomer goes after any aside about spouses, who don't say so.
fn with_one_more(relatives: Str, newcomer: Str) -> Text {
  if relatives.ends_with(")") { return "{relatives}, or {newcomer}" }
  "{relatives.replace(" or ", ", ")} or {newcomer}"
}

// The names here are for a man. For a woman, `father` holds "mother", and so on.
fn word_meaning(pattern: Pattern, role: Role, sex: Sex) -> Text? {
  (father, mother) = (Role.parent.gloss(sex), Role.parent.gloss(sex.opposite()))
  (brother, sister) = (Role.sibling.gloss(sex), Role.sibling.gloss(sex.opposite()))
  (son, daughter) = (Role.child.gloss(sex), Role.child.gloss(sex.opposite()))
  husband = Role.spouse.gloss(sex)
  match (pattern, role) {
    (_, :spouse) | (:eskimo | :sudanese, :parent | :sibling | :child) =>
      "only one's own {role.gloss(sex)}"
    (:sudanese, _) => none

    (:eskimo, :aunt_or_uncle) => "either parent's {brother}, or their {sister}'s {husband}"
    (:eskimo, :niece_or_nephew) => "the {son} of any sibling, one's own or one's spouse's"

    (:hawaiian, :parent) => "one's {father}, parent's {brother} or parent's {sister}'s {husband}"
    (:hawaiian, :sibling) => "one's {brother} or any {sex.name} cousin"
    (:hawaiian, :child) => "one's {son}, sibling's {son} or spouse's sibling's {son}"
    (:hawaiian, :aunt_or_uncle | :niece_or_nephew) => none

    (:iroquois | :crow | :omaha, :parent) =>
      "one's {father}, {father}'s {brother} or {mother}'s {sister}'s {husband}"
    (:iroquois | :crow | :omaha, :sibling) =>
      "one's {brother}, father's brother's {son} or mother's sister's {son}"
    (:iroquois | :crow | :omaha, :child) =>
      "one's {son}, or the {son} of a man's brother or a woman's sister (their spouses say so too)"
    (:iroquois | :crow | :omaha, :aunt_or_uncle) =>
      "one's {mother}'s {brother} or {father}'s {sister}'s {husband}"
    (:iroquois | :crow | :omaha, :niece_or_nephew) =>
      "the {son} of a man's sister or a woman's brother (their spouses say so too)"

    (_, :grandparent) => "either parent's {father}"
    (_, :grandchild) => "any child's {son}"
    (_, :parent_in_law) => "one's spouse's {father}"
    (_, :sibling_in_law) => "one's spouse's {brother} or one's {sister}'s {husband}"
    (_, :child_in_law) => "one's {daughter}'s {husband}"
  }
}

// Explains a term for a speaker who has one of these patterns.
pub fn explain(patterns: [Pattern], term: Term) -> Text {
  if patterns is [one, other]
      and meaning(one, term) is some(shared)
      and meaning(other, term) == shared {
    return in_both(term, shared)
  }

  // These are the longest entries, so what two patterns share is only said once.
  if patterns.size == 2
      and patterns.all(pattern => pattern is :iroquois | :crow | :omaha)
      and term is :word(role, sex)
      and role is :child | :niece_or_nephew {
    additions = patterns.filter_map(
      pattern => " {pattern.title} adds {try cross_cousin_called(pattern, role, sex)}."
    )
    shared = meaning(:iroquois, term) else panic("Iroquois has these words")
    return in_both(term, shared) + additions.join("")
  }

  patterns
    .map(pattern => match meaning(pattern, term) {
      some(text) => "{pattern.title} “{term.gloss()}” means {text}."
      none => "{pattern.title} speakers never say “{term.gloss()}”."
    })
    .join(" ")
}

fn in_both(term: Term, shared: Str) -> Text { "In both patterns, “{term.gloss()}” means {shared}." }
