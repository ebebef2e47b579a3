// The climb in difficulty.
import ./family { Reach }
import ./kinship { Pattern }

// The student's choice of patterns overrides the ones here.
pub type Hosts =
  | one_family(Pattern, Reach)
  | two_families      // Their patterns are drawn at random, and differ.
  | mingled_families  // The same, but the guests don't say which family they came with.

// A puzzle's hardest deduction combines from `min_steps` to `max_steps` remarks. Each Crow or Omaha
// family makes at least `min_skewed_remarks` remarks about a cross cousin.
pub table Level | hosts: Hosts | guest_count: Size | min_steps: Size | max_steps: Size
    | min_skewed_remarks: Size {
  household        | :one_family(:eskimo, :household)    | 5  | 1 | 1 | 0
  cousins          | :one_family(:eskimo, :both_wings)   | 7  | 1 | 1 | 1
  family_of_eight  | :one_family(:hawaiian, :both_wings) | 8  | 1 | 2 | 1
  family_of_ten    | :one_family(:sudanese, :both_wings) | 10 | 2 | 2 | 2
  family_of_twelve | :one_family(:iroquois, :both_wings) | 12 | 2 | 2 | 2
  in_laws          | :two_families                       | 14 | 2 | 2 | 1
  crowd            | :two_families                       | 18 | 2 | 3 | 1
  mingling         | :mingled_families                   | 20 | 2 | 3 | 1
}

pub type Number = Int where 1 <= it <= 8

pub fn numbered(number: Number) -> Level { Level.all[number - 1] }

pub fn Level.number(self) -> Number { Int(self) + 1 }

// The last level repeats, with fresh puzzles.
pub fn Level.next(self) -> Level { Level.all.get(Int(self) + 1) else self }
