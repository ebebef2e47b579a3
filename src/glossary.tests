import random
import ./family { Family }
import ./read_meaning { expect_explained }

fn terms_in_use(pattern: Pattern) -> List<Term> {
  var rng = random.new(1), terms = List<Term>()
  drawn = family.one_family_tree(Family.random(edit rng, :female, pattern, :both_wings, 22))
  for from in 0..drawn.chairs.size {
    for to in 0..drawn.chairs.size {
      if drawn.term(from, to) is some(term) { terms.push_unique(term) }
    }
  }

  terms
}

test "a term has a meaning in just the patterns that use it" {
  pattern = each(Pattern.all)
  used = terms_in_use(pattern)
  for term in Pattern.all.flat_map(any_pattern => terms_in_use(any_pattern)) {
    expect (meaning(pattern, term) is not none) == used.has(term)
  }
}

test "an entry is turned around for a woman" {
  expect meaning(:iroquois, :word(:parent, :male))
    == "one's father, father's brother or mother's sister's husband"
  expect meaning(:iroquois, :word(:parent, :female))
    == "one's mother, mother's sister or father's brother's wife"
  expect meaning(:iroquois, :word(:aunt_or_uncle, :female))
    == "one's father's sister or mother's brother's wife"
}

test "a Crow or Omaha entry ends with its cross cousin" {
  expect meaning(:omaha, :word(:parent, :female))
    == "one's mother, mother's sister, father's brother's wife or mother's brother's daughter"
  expect meaning(:crow, :word(:child, :male))
    == "one's son, or the son of a man's brother or a woman's sister (their spouses say so too), or a man's mother's brother's son"
}

test "a speaker who may be of either family gets both meanings" {
  expect explain([:eskimo, :hawaiian], :cousin)
    == "Eskimo “cousin” means a child of any aunt or uncle. Hawaiian speakers never say “cousin”."
  expect explain([:eskimo, :hawaiian], :word(:spouse, :female))
    == "In both patterns, “wife” means only one's own wife."
  expect explain([:crow, :omaha], :word(:niece_or_nephew, :male))
    == "In both patterns, “nephew” means the son of a man's sister or a woman's brother (their spouses say so too). Crow adds a woman's mother's brother's son. Omaha adds a man's father's sister's son."
}

test "an explanation names just the relatives that the textbook's term covers" {
  terms = Set.of(Pattern.all.flat_map(pattern => terms_in_use(pattern)))
  expect terms.size == 71  // There are 23 words and 48 Sudanese descriptions.

  (one, other) = (each(Pattern.all), each(Pattern.all))
  patterns: List<Pattern> = if one == other { [one] } else { [one, other] }
  for term in terms {
    expect_explained(explain(patterns, term), patterns, term.gloss())
  }
}
