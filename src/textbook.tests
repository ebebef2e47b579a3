// A second account of the six patterns, which the tests compare the program with. It walks the
// tree by itself, and uses anthropologists' notation, in which FZS is a father's sister's son.
import ./kinship { Pattern, Sex }
import ./tree { Chair, Tree }

const step_names: List<(Char, Text)> = [
  ('F', "father"),
  ('M', "mother"),
  ('B', "brother"),
  ('Z', "sister"),
  ('S', "son"),
  ('D', "daughter"),
  ('H', "husband"),
  ('W', "wife"),
]

const shared_words: List<(Text, Text)> = [
  ("husband", "H"),
  ("wife", "W"),
  ("grandfather", "FF MF"),
  ("grandmother", "FM MM"),
  ("grandson", "SS DS"),
  ("granddaughter", "SD DD"),
  ("father-in-law", "HF WF"),
  ("mother-in-law", "HM WM"),
  ("son-in-law", "DH"),
  ("daughter-in-law", "SW"),
  ("brother-in-law", "HB WB ZH"),
  ("sister-in-law", "HZ WZ BW"),
]

const eskimo_words: List<(Text, Text)> = [
  ("father", "F"),
  ("mother", "M"),
  ("brother", "B"),
  ("sister", "Z"),
  ("son", "S"),
  ("daughter", "D"),
  ("uncle", "FB MB FZH MZH"),
  ("aunt", "FZ MZ FBW MBW"),
  ("nephew", "BS ZS HBS HZS WBS WZS"),
  ("niece", "BD ZD HBD HZD WBD WZD"),
  ("cousin", "FBS FZS MBS MZS FBD FZD MBD MZD"),
]

const hawaiian_words: List<(Text, Text)> = [
  ("father", "F FB MB FZH MZH"),
  ("mother", "M FZ MZ FBW MBW"),
  ("brother", "B FBS FZS MBS MZS"),
  ("sister", "Z FBD FZD MBD MZD"),
  ("son", "S BS ZS HBS HZS WBS WZS"),
  ("daughter", "D BD ZD HBD HZD WBD WZD"),
]

// A leading m or w limits a path to a man or a woman speaking.
const iroquois_words: List<(Text, Text)> = [
  ("father", "F FB MZH"),
  ("mother", "M MZ FBW"),
  ("uncle", "MB FZH"),
  ("aunt", "FZ MBW"),
  ("brother", "B FBS MZS"),
  ("sister", "Z FBD MZD"),
  ("cousin", "FZS FZD MBS MBD"),
  ("son", "S mBS wZS HBS WZS"),
  ("daughter", "D mBD wZD HBD WZD"),
  ("nephew", "mZS wBS HZS WBS"),
  ("niece", "mZD wBD HZD WBD"),
]

// These two take the place of the Iroquois "cousin".
const crow_words: List<(Text, Text)> = [
  ("father", "FZS"),
  ("aunt", "FZD"),
  ("son", "mMBS"),
  ("nephew", "wMBS"),
  ("daughter", "mMBD"),
  ("niece", "wMBD"),
]

const omaha_words: List<(Text, Text)> = [
  ("nephew", "mFZS"),
  ("son", "wFZS"),
  ("niece", "mFZD"),
  ("daughter", "wFZD"),
  ("uncle", "MBS"),
  ("mother", "MBD"),
]

pub fn textbook_term(tree: Tree, from: Size, to: Size) -> Text? {
  speaker = tree.chairs[from]
  term_for_path(speaker.pattern, speaker.sex, try shortest_path(tree.chairs, from, to))
}

// What each chair calls each other one.
pub fn textbook_terms(chairs: [Chair]) -> List<List<Text?>> {
  List.filled_by(chairs.size, from => List.filled_by(chairs.size, to => {
    term_for_path(chairs[from].pattern, chairs[from].sex, try shortest_path(chairs, from, to))
  }))
}

pub fn term_for_path(pattern: Pattern, speaker: Sex, path: Str) -> Text? {
  marked = if speaker is :male { "m{path}" } else { "w{path}" }
  words = match pattern {
    :eskimo | :sudanese => eskimo_words
    :hawaiian => hawaiian_words
    :iroquois => iroquois_words
    :crow => crow_words + iroquois_words
    :omaha => omaha_words + iroquois_words
  }

  for (word, paths) in words + shared_words {
    if paths.words().any(listed => listed == path or listed == marked) {
      return if pattern is :sudanese { spell_out(path) } else { word }
    }
  }

  none
}

// Returns the paths to all whom a term covers, in order. Each begins with the speaker's m or w.
pub fn paths_called(pattern: Pattern, term: Str) -> List<Text> {
  var covered = List<Text>()
  for (_, paths) in eskimo_words + shared_words {
    for path in paths.words() {
      for speaker in speakers_of(path) {
        sex: Sex = if speaker == "m" { :male } else { :female }
        if term_for_path(pattern, sex, path) == term { covered.push("{speaker}{path}") }
      }
    }
  }

  covered.sorted()
}

// Only a woman has a husband on these charts, and only a man has a wife.
pub fn speakers_of(path: Str) -> List<Text> {
  if path.starts_with("H") { ["w"] } else if path.starts_with("W") { ["m"] } else { ["m", "w"] }
}

pub fn spell_out(path: Str) -> Text {
  names = Map.of_pairs(step_names)
  path.char_list().map(letter => names.get(letter) else panic("an unknown step")).join("'s ")
}

pub fn shortest_path(chairs: [Chair], from: Size, to: Size) -> Text? {
  var reached: List<(Size, Text)> = [(from, "")], at = 0
  while at < reached.size {
    (here, path) = copy reached[at]
    if here == to { return path }
    for next, chair in chairs {
      if not reached.any(((seen, _)) => seen == next)
          and step(chairs[here], chair) is some(letters) {
        reached.push((next, "{path}{letters.char_list()[Int(chair.sex)]}"))
      }
    }

    at += 1
  }

  none
}

// Returns the letters for a woman and for a man.
pub fn step(from: Chair, to: Chair) -> Text? {
  if from.born_in is some(home) {
    if to.heads == home { return "MF" }
    if to.born_in == home { return "ZB" }
  }

  if from.heads is some(home) {
    if to.born_in == home { return "DS" }
    if to.heads == home { return "WH" }
  }

  none
}
