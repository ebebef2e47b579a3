// A small party that's worked out by hand, and ways to play it, for the tests of several modules.
import random
import ./choice { Choice }
import ./diagram
import ./family { Family, one_family_tree }
import ./game { Game }
import ./keyboard { right }
import ./kinship { Kin, Pattern }
import ./level { Level }
import ./party { Guest, Party, Remark }
import ./puzzle { Puzzle }
import ./read_screen { press }

//   0 Bo ── 1 Dev ═╤═ 2 Cleo        Bo and Dev are brothers.
//     │            │
//   3 Eve        4 Ada ═══ 5 Finn
pub const sample_solution: List<Size> = [4, 0, 2, 1, 3, 5]

pub fn sample_party() -> Party {
  pattern = Pattern.iroquois
  relatives: List<Kin> = [
    Kin { tie: :parents_sibling(:male), sex: :male },
    Kin { tie: :cousin(:male, :male), sex: :female },
  ]

  Party {
    tree: one_family_tree(Family { newlywed: :female, pattern, outer_parent: :male, relatives }),
    guests: [
      Guest { name: "Ada", sex: :female, pattern },
      Guest { name: "Bo", sex: :male, pattern },
      Guest { name: "Cleo", sex: :female, pattern },
      Guest { name: "Dev", sex: :male, pattern },
      Guest { name: "Eve", sex: :female, pattern },
      Guest { name: "Finn", sex: :male, pattern },
    ],
    remarks: [
      Remark { speaker: 0, subject: 1, term: :word(:parent, :male) },
      Remark { speaker: 4, subject: 2, term: :word(:parent, :female) },
      Remark { speaker: 5, subject: 3, term: :word(:parent_in_law, :male) },
      Remark { speaker: 5, subject: 0, term: :word(:spouse, :female) },
    ],
  }
}

pub fn sample_puzzle() -> Puzzle {
  Puzzle.of(sample_party()) else panic("the sample has one seating")
}

pub fn sample_game() -> Game {
  Game.playing(sample_puzzle(), :family_of_twelve, random.new(1))
}

pub fn fresh_game(seed: Int, level: Level, picks: [Pattern] = []) -> Game {
  Game.new(random.new(seed), level, choice_of(picks))
}

// These win level 1, seed 1.
pub const winning_keys = "b{right}e{right}w{right}r{right}o"

// On level 1, seed 1, this seats Bea in chair 1 and Emil in chair 2, and pencils Walt in chair 3.
pub fn after_three_changes() -> Game {
  var played = fresh_game(1, :household)
  _ = press(edit played, "b{right}e{right}W")
  played
}

// On level 1, seed 1, Bea is in chair 1, and U would put Emil in chair 2.
pub fn after_seat_and_undo() -> Game {
  var played = fresh_game(1, :household)
  _ = press(edit played, "b{right}eu")
  played
}

// The least window that the game will show this puzzle in.
pub fn smallest_window(played: Game) -> (Int, Int) {
  (max(diagram.min_columns(played.current.puzzle.party.tree), 60), 20)
}

pub fn choice_of(picks: [Pattern]) -> Choice {
  var chosen = choice.usual_climb
  for pattern in picks { expect chosen.toggle(pattern) }
  chosen
}

// Crow or Omaha comes first, so that a family on its own speaks it, and any other comes second.
pub fn skewed_picks(seed: Int) -> List<Pattern> {
  first: Pattern = if seed % 2 == 0 { :crow } else { :omaha }
  [first, Pattern.all.filter(pattern => pattern != first)[seed / 2 % 5]]
}

pub fn go_to(edit played: Game, chair: Size) {
  while played.current.cursor != chair { played.act(:move(:right)) }
}

pub fn seat_at(edit played: Game, guest: Size, chair: Size) {
  go_to(edit played, chair)
  played.act(:seat(guest))
}

// Compares the screens now, and those that show the redo, the choice and the next puzzle.
pub fn expect_same_game(take one: Game, take other: Game) {
  expect one.has_quit == other.has_quit
  for keys in ["", "\x1bU", "0", "\x1b1\r"] {
    expect press(edit one, keys) == press(edit other, keys)
  }
}
