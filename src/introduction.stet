// The title and the first words of each puzzle, which depend on its level and on what's spoken.
import ./kinship { Pattern }
import ./level { Level }
import ./phrases { Note }

// `pattern` only matters on the levels that have one family.
pub fn note(level: Level, pattern: Pattern) -> Note {
  Note { heading: title(level, pattern), body: body(level, pattern) }
}

table title(level: Level, pattern: Pattern) -> Text {
  :in_laws   | _         => "Meet the in-laws"
  :crowd     | _         => "Both sides turn out"
  :mingling  | _         => "Whose side are you on?"
  _          | :crow     => "Down the mother's line"
  _          | :omaha    => "Down the father's line"
  :household | _         => "One household"
  :cousins   | :eskimo   => "The cousins arrive"
  _          | :eskimo   => "So many cousins"
  _          | :hawaiian => "So many fathers"
  _          | :sudanese => "A word for everyone"
  _          | :iroquois => "Parallel and cross"
}

table body(level: Level, pattern: Pattern) -> Text {
  :in_laws   | _         => "Two families, and two ways to reckon kin. Each guest sits with their "
    + "own family, and speaks in its pattern."
  :crowd     | _         => "Both families have come in force. You may need three remarks at once "
    + "to place a guest, so keep your pencil sharp."
  :mingling  | _         => "The guests have mingled, and won't say whose side they're on. Each "
    + "speaks in the pattern of the family that they belong with."
  :household | _         => "Dinner is served, and the place cards are lost! Work out from the "
    + "remarks who sits where. Move with the arrows, and type a guest's initial to seat them. ○ is "
    + "a woman, △ is a man, and ═ is a marriage. This family speaks {way_of_speaking(pattern)}."
  :cousins   | :eskimo   => "A bigger family, with the same familiar words. “Uncle” and “cousin” "
    + "don't say which side of the family. Type an initial with Shift to pencil in a guess."
  _          | :eskimo   => "In the Eskimo pattern, as in English, “uncle” and “cousin” don't say "
    + "which side of the family. Type an initial with Shift to pencil in a guess."
  _          | :hawaiian => "In the Hawaiian pattern, only generation and sex count. Every uncle "
    + "is a “father”, and every cousin is a “brother” or a “sister”. Choose a remark with Tab, and "
    + "press Space to light up who its term could mean from your chair."
  _          | :sudanese => "The Sudanese pattern has a separate term for each kind of relative. "
    + "The remarks are exact, so the guests think that a few should be plenty."
  _          | :iroquois => "In the Iroquois pattern, a father's brother is a “father” and a "
    + "mother's sister a “mother”. Their spouses are parents too, and their children are siblings. "
    + "The rest are aunts, uncles and cousins."
  _          | :crow     => "In the Crow pattern, {cross_cousins_in_crow}. {parallel_kin}"
  _          | :omaha    => "In the Omaha pattern, {cross_cousins_in_omaha}. {parallel_kin}"
}

// One household has no aunts, uncles or cousins, so a pattern needs fewer words there.
table way_of_speaking(pattern: Pattern) -> Text {
  :eskimo   => "as English does, which textbooks call the Eskimo pattern"
  :hawaiian => "in the Hawaiian pattern, where only generation and sex count"
  :sudanese => "in the Sudanese pattern, which has a term for each kind of relative"
  :iroquois => "in the Iroquois pattern, where a father's brother is a “father” too"
  :crow     => "in the Crow pattern: {cross_cousins_in_crow}"
  :omaha    => "in the Omaha pattern: {cross_cousins_in_omaha}"
}

const cross_cousins_in_crow = "a father's sister's children are “father” and “aunt”. A mother's "
  + "brother's are “son” and “daughter” to a man, “nephew” and “niece” to a woman"

const cross_cousins_in_omaha = "a mother's brother's children are “uncle” and “mother”. A father's "
  + "sister's are “nephew” and “niece” to a man, “son” and “daughter” to a woman"

const parallel_kin =
  "A father's brother and a mother's sister are parents, and their children siblings."
