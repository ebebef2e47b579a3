// Reads the English that explains a term, and works out whom it names, in the textbook's notation.
// It panics at a word that it doesn't know, so a new wording may need a line here.
import ./kinship { Pattern }
import ./textbook { paths_called, speakers_of }

// Uncles, aunts, nephews and nieces are blood relatives, unless the text says "or marriage".
const nouns: List<(Text, Text)> = [
  ("father", "F"),
  ("mother", "M"),
  ("parent", "F M"),
  ("brother", "B"),
  ("sister", "Z"),
  ("sibling", "B Z"),
  ("son", "S"),
  ("daughter", "D"),
  ("child", "S D"),
  ("husband", "H"),
  ("wife", "W"),
  ("spouse", "H W"),
  ("uncle", "FB MB"),
  ("aunt", "FZ MZ"),
  ("nephew", "BS ZS"),
  ("niece", "BD ZD"),
  ("male cousin", "FBS FZS MBS MZS"),
  ("female cousin", "FBD FZD MBD MZD"),
  ("a man", "m"),
  ("a woman", "w"),
]

// English allows two ways to be kin by marriage: through one's own spouse, or through theirs.
const by_marriage: List<(Text, Text)> = [
  ("any uncle", "spouse's uncle or aunt's husband"),
  ("any aunt", "spouse's aunt or uncle's wife"),
  ("any nephew", "spouse's nephew or niece's husband"),
  ("any niece", "spouse's niece or nephew's wife"),
]

// Returns the paths in the same form as `paths_called`.
pub fn read_meaning(term: Str, meaning: Str) -> List<Text> {
  var marked = Set<Text>()
  for path in paths_in(
    if meaning == "just what it says, and nobody else" { term } else { meaning }
  ) {
    if path.starts_with("m") or path.starts_with("w") {
      marked.add(path)
    } else {
      for speaker in speakers_of(path) { marked.add("{speaker}{path}") }
    }
  }

  marked.keys().sorted()
}

fn paths_in(text: Str) -> List<Text> {
  // An aside only covers what comes before it.
  if text.cut_text("), or ") is (first, some(rest)) { return paths_in("{first})") + paths_in(rest) }

  if text.strip_suffix(" (their spouses say so too)") is some(rest) {
    own = paths_in(rest)
    return own
      + own.filter_map(path => path.strip_prefix("m").map(tail => "H{tail}"))
      + own.filter_map(path => path.strip_prefix("w").map(tail => "W{tail}"))
  }

  if text.strip_suffix(", one's own or one's spouse's") is some(rest) {
    return paths_in(rest) + chain(paths_in("spouse"), paths_in(rest))
  }

  if text.strip_suffix(", by blood or marriage") is some(rest) {
    married = by_marriage.filter(((noun, _)) => rest.contains(noun))
    return paths_in(rest) + married.flat_map(((_, kin)) => paths_in(kin))
  }

  // "Their" stands for whoever owned the relative before it.
  if text.cut_text(", or their ") is (first, some(rest)) {
    return paths_in(first) + paths_in("{first.cut_text("'s ").0}'s {rest}")
  }

  // "The son of" governs all the choices that follow it.
  if (text.strip_prefix("the ") else text.strip_prefix("a ")) is some(phrase)
      and phrase.cut_text(" of ") is (noun, some(owners)) {
    return chain(paths_in(owners), paths_in(noun))
  }

  for separator in [", or ", ", ", " or "] {
    if text.cut_text(separator) is (first, some(rest)) { return paths_in(first) + paths_in(rest) }
  }

  for filler in ["only ", "one's ", "own ", "any ", "either "] {
    if text.strip_prefix(filler) is some(rest) { return paths_in(rest) }
  }

  if text.cut_text("'s ") is (owner, some(rest)) { return chain(paths_in(owner), paths_in(rest)) }
  (_, paths) = nouns.first_where(((noun, _)) => noun == text) else panic("what is “{text}”?")
  paths.words().map(path => "{path}")
}

fn chain(firsts: [Text], lasts: [Text]) -> List<Text> {
  firsts.flat_map(first => lasts.map(last => first + last))
}

// Expects a text to say truly what a term means in each of these patterns, and in no other.
pub fn expect_explained(text: Str, patterns: [Pattern], term: Str) {
  var covered = List<Pattern>()
  additions = sentences(text).filter(said => said.contains(" adds "))
  expect additions.is_empty() or text.trim().starts_with("In both patterns, ")
  expect additions.all(said => patterns.any(pattern => said.starts_with(pattern.title)))
  for sentence in sentences(text).filter(said => not additions.has(said)) {
    if sentence.strip_prefix("In both patterns, “{term}” means ") is some(meaning) {
      expect patterns.size == 2
      for pattern in patterns {
        added = additions
          .filter_map(said => said.strip_prefix("{pattern.title} adds "))
          .flat_map(kin => read_meaning(term, kin))
        expect (read_meaning(term, meaning) + added).sorted() == paths_called(pattern, term)
      }

      covered.extend(patterns)
      continue
    }

    (title, some(rest)) = sentence.cut(' ') else panic("“{sentence}” explains nothing")
    pattern = Pattern.from_name(title.lower_ascii()) else panic("“{sentence}” has no pattern")
    covered.push(pattern)
    if rest.strip_prefix("“{term}” means ") is some(meaning) {
      expect read_meaning(term, meaning) == paths_called(pattern, term)
    } else {
      expect rest == "speakers never say “{term}”" and paths_called(pattern, term).is_empty()
    }
  }

  expect covered.size == patterns.size and patterns.all(pattern => covered.has(pattern))
}

// Returns them without their full stops.
pub fn sentences(text: Str) -> List<Text> {
  text.split('.').filter(part => not part.is_blank()).map(part => "{part.trim()}")
}

test "the reader understands its samples" {
  expect read_meaning("", "either parent's brother, or their sister's husband")
    == ["mFB", "mFZH", "mMB", "mMZH", "wFB", "wFZH", "wMB", "wMZH"]
  expect read_meaning(
    "",
    "the son of a man's sister or a woman's brother (their spouses say so too)",
  ) == ["mWBS", "mZS", "wBS", "wHZS"]
  expect ["wBD", "wHBD", "wBSW"].all(
    path => read_meaning("", "any niece, by blood or marriage").has(path)
  )
}
