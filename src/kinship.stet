// The six kinship patterns, and the term that each one has for a relative.

pub table Sex | symbol: Str | noun: Str | possessive: Str {
  female      | "○"         | "woman"   | "her"
  male        | "△"         | "man"     | "his"
}

pub fn Sex.opposite(self) -> Sex {
  if self is :female { :male } else { :female }
}

pub table Pattern | title: Str {
  eskimo          | "Eskimo"
  hawaiian        | "Hawaiian"
  sudanese        | "Sudanese"
  iroquois        | "Iroquois"
  crow            | "Crow"
  omaha           | "Omaha"
}

// The way from a speaker to a relative. Each case holds the sexes of the people in between, in
// order, so `:cousin(:male, :female)` is a father's sister's child.
pub type Tie =
  | parent
  | child
  | sibling
  | spouse
  | grandparent(Sex)
  | grandchild(Sex)
  | parents_sibling(Sex)
  | siblings_child(Sex)
  | cousin(Sex, Sex)
  | parents_siblings_spouse(Sex, Sex)
  | spouses_siblings_child(Sex, Sex)
  | spouses_parent(Sex)
  | childs_spouse(Sex)
  | spouses_sibling(Sex)
  | siblings_spouse(Sex)

// What a relative really is to the speaker, whatever the speaker calls them.
pub data Kin { tie: Tie, sex: Sex }

pub table Role    | female: Str       | male: Str {
  grandparent     | "grandmother"     | "grandfather"
  parent          | "mother"          | "father"
  aunt_or_uncle   | "aunt"            | "uncle"
  sibling         | "sister"          | "brother"
  child           | "daughter"        | "son"
  niece_or_nephew | "niece"           | "nephew"
  grandchild      | "granddaughter"   | "grandson"
  spouse          | "wife"            | "husband"
  parent_in_law   | "mother-in-law"   | "father-in-law"
  sibling_in_law  | "sister-in-law"   | "brother-in-law"
  child_in_law    | "daughter-in-law" | "son-in-law"
}

pub fn Role.gloss(self, sex: Sex) -> Str {
  if sex is :female { @female } else { @male }
}

// What a speaker calls a relative. "Cousin" is the one word that doesn't tell the relative's sex.
pub type Term = word(Role, Sex) | cousin | description(Kin)

pub fn Term.gloss(self) -> Text {
  match self {
    :word(role, sex) => role.gloss(sex)
    :cousin => "cousin"
    :description(kin) => kin.describe()
  }
}

// Spells the tie out, as in "father's sister's son".
pub fn Kin.describe(self) -> Text {
  steps: List<(Role, Sex)> = match @tie {
    :parent => [(:parent, @sex)]
    :child => [(:child, @sex)]
    :sibling => [(:sibling, @sex)]
    :spouse => [(:spouse, @sex)]
    :grandparent(a) => [(:parent, a), (:parent, @sex)]
    :grandchild(a) => [(:child, a), (:child, @sex)]
    :parents_sibling(a) => [(:parent, a), (:sibling, @sex)]
    :siblings_child(a) => [(:sibling, a), (:child, @sex)]
    :cousin(a, b) => [(:parent, a), (:sibling, b), (:child, @sex)]
    :parents_siblings_spouse(a, b) => [(:parent, a), (:sibling, b), (:spouse, @sex)]
    :spouses_siblings_child(a, b) => [(:spouse, a), (:sibling, b), (:child, @sex)]
    :spouses_parent(a) => [(:spouse, a), (:parent, @sex)]
    :childs_spouse(a) => [(:child, a), (:spouse, @sex)]
    :spouses_sibling(a) => [(:spouse, a), (:sibling, @sex)]
    :siblings_spouse(a) => [(:sibling, a), (:spouse, @sex)]
  }

  steps.map(((role, sex)) => role.gloss(sex)).join("'s ")
}

pub fn Pattern.term(self, speaker: Sex, kin: Kin) -> Term {
  match self {
    :eskimo => lineal_term(kin)
    :hawaiian => generational_term(kin)
    :sudanese => if kin.is_immediate() { lineal_term(kin) } else { :description(kin) }
    :iroquois => merging_term(speaker, kin)
    :crow => skewed_term(speaker, kin, line: :female)
    :omaha => skewed_term(speaker, kin, line: :male)
  }
}

pub fn Kin.is_immediate(self) -> Bool { @tie is :parent | :child | :sibling | :spouse }

// A father's sister's child, or a mother's brother's.
pub fn Kin.is_cross_cousin(self) -> Bool { @tie is :cousin(parent, sibling) and parent != sibling }

// Crow and Omaha move cross cousins up or down a generation.
pub fn Pattern.is_skewed(self) -> Bool { self is :crow | :omaha }

// The word that English has.
fn lineal_term(kin: Kin) -> Term {
  role: Role = match kin.tie {
    :parent => :parent
    :child => :child
    :sibling => :sibling
    :spouse => :spouse
    :grandparent(_) => :grandparent
    :grandchild(_) => :grandchild
    :parents_sibling(_) | :parents_siblings_spouse(_, _) => :aunt_or_uncle
    :siblings_child(_) | :spouses_siblings_child(_, _) => :niece_or_nephew
    :cousin(_, _) => return :cousin
    :spouses_parent(_) => :parent_in_law
    :childs_spouse(_) => :child_in_law
    :spouses_sibling(_) | :siblings_spouse(_) => :sibling_in_law
  }

  :word(role, kin.sex)
}

// The word for the nearest relative of the same generation and sex.
fn generational_term(kin: Kin) -> Term {
  match lineal_term(kin) {
    :word(:aunt_or_uncle, sex) => :word(:parent, sex)
    :word(:niece_or_nephew, sex) => :word(:child, sex)
    :cousin => :word(:sibling, kin.sex)
    other => other
  }
}

// Two brothers, or two sisters, share their children.
fn merging_term(speaker: Sex, kin: Kin) -> Term {
  if is_parallel(speaker, kin) { generational_term(kin) } else { lineal_term(kin) }
}

// Descent goes through the parent whose sex is `line`. That ranks a cross cousin as a sibling's
// child on that parent's side, and as the other parent's sibling on the other.
fn skewed_term(speaker: Sex, kin: Kin, line: Sex) -> Term {
  tie: Tie = match kin.tie {
    :cousin(parent, sibling) if parent != sibling => if parent == line {
      :siblings_child(sibling)
    } else {
      :parents_sibling(parent)
    }
    other => other
  }

  merging_term(speaker, Kin { ..kin, tie })
}

// Returns whether the tie passes between two brothers or two sisters.
fn is_parallel(speaker: Sex, kin: Kin) -> Bool {
  match kin.tie {
    :parents_sibling(parent) => parent == kin.sex
    :siblings_child(sibling) => sibling == speaker
    :cousin(a, b) | :parents_siblings_spouse(a, b) | :spouses_siblings_child(a, b) => a == b
    else => false
  }
}

// The same tie, seen from its other end.
spec fn reversed(tie: Tie) -> Tie {
  match tie {
    :parent => :child
    :child => :parent
    :sibling => :sibling
    :spouse => :spouse
    :grandparent(a) => :grandchild(a)
    :grandchild(a) => :grandparent(a)
    :parents_sibling(a) => :siblings_child(a)
    :siblings_child(a) => :parents_sibling(a)
    :cousin(a, b) => :cousin(b, a)
    :parents_siblings_spouse(a, b) => :spouses_siblings_child(b, a)
    :spouses_siblings_child(a, b) => :parents_siblings_spouse(b, a)
    :spouses_parent(a) => :childs_spouse(a)
    :childs_spouse(a) => :spouses_parent(a)
    :spouses_sibling(a) => :siblings_spouse(a)
    :siblings_spouse(a) => :spouses_sibling(a)
  }
}

// Two relatives who share a pattern never contradict each other. If she calls him "father", he
// calls her "daughter".
pub proof fn terms_are_returned(pattern: Pattern, speaker: Sex, kin: Kin) {
  spec said = pattern.term(speaker, kin)
  spec answer = pattern.term(kin.sex, Kin { tie: reversed(kin.tie), sex: speaker })
  claim (said is :word(:parent, _)) == (answer is :word(:child, _))
  claim (said is :word(:aunt_or_uncle, _)) == (answer is :word(:niece_or_nephew, _))
  claim (said is :word(:sibling, _)) == (answer is :word(:sibling, _))
  claim (said is :cousin) == (answer is :cousin)
}

// Crow and Omaha are Iroquois, except where it says "cousin", which they never do.
pub proof fn only_cross_cousins_are_skewed(pattern: Pattern, speaker: Sex, kin: Kin) {
  require pattern is :crow | :omaha

  spec iroquois = Pattern.iroquois.term(speaker, kin)
  claim iroquois is :cousin or pattern.term(speaker, kin) == iroquois
  claim pattern.term(speaker, kin) is not :cousin
}
