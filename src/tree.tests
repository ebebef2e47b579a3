// 0 and 1 are brothers, and 2 is their sister. 3 is the wife of 0. 4, 5 and 6 are the children of
// 0, 1 and 2, and 7 is the husband of 4.
fn three_households(pattern: Pattern) -> Tree {
  people: List<(Sex, Household?, Household?)> = [
    (:male, 0, 1),
    (:male, 0, 2),
    (:female, 0, 3),
    (:female, none, 1),
    (:female, 1, 4),
    (:male, 2, none),
    (:male, 3, none),
    (:male, none, 4),
  ]

  Tree.new(people.map(((sex, born_in, heads)) => {
    Chair { sex, pattern, born_in, heads, generation: 0, column: 0 }
  }))
}

test "the man that she calls father may be her father's brother" {
  father: Term = :word(:parent, :male)
  expect three_households(:iroquois).meant_by(4, father) == [0, 1]
  expect three_households(:eskimo).meant_by(4, father) == [0]
  expect three_households(:iroquois).users_of(0, father) == [4, 5]
  expect three_households(:hawaiian).users_of(0, father) == [4, 5, 6]
}

test "ties are read off the tree" {
  tree = three_households(:sudanese)
  expect tree.kin(4, 6)?.describe() == "father's sister's son"
  expect tree.kin(5, 3)?.describe() == "father's brother's wife"
  expect tree.kin(3, 5)?.describe() == "husband's brother's son"
  expect tree.kin(7, 3)?.describe() == "wife's mother"
}

test "there's no term for oneself, or for a wife's cousin" {
  tree = three_households(each(Pattern.all))
  expect tree.term(4, 4) is none and tree.term(7, 5) is none
}
