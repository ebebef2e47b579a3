import ./textbook { textbook_term }

type RelativeCount = Int where 0 <= it <= 22

fn random_trees(seed: u32, left: Pattern, right: Pattern, count: RelativeCount) -> List<Tree> {
  var rng = random.new(seed)
  hosts = Family.random(edit rng, :male, left, :both_wings, count)
  brides = Family.random(edit rng, :female, left, :one_wing, count)
  grooms = Family.random(edit rng, :male, right, :one_wing, count)
  [one_family_tree(hosts), two_family_tree(brides, grooms)]
}

fn expect_textbook_terms(drawn: Tree) {
  for from in 0..drawn.chairs.size {
    for to in 0..drawn.chairs.size {
      expect drawn.term(from, to)?.gloss() == textbook_term(drawn, from, to)
    }
  }
}

test "every term on the fullest trees is the textbook's" {
  trees = random_trees(1, each(Pattern.all), each(Pattern.all), 22)
  expect trees.map(drawn => drawn.chairs.size) == [26, 42]
  for drawn in trees { expect_textbook_terms(drawn) }
}

test "the newlywed sees just the relatives who were invited" (seed: u32, count: RelativeCount) {
  var rng = random.new(seed)
  hosts = Family.random(edit rng, :female, :eskimo, :both_wings, count)
  drawn = one_family_tree(hosts)
  [bride] = drawn.chairs_where(
    chair => drawn.chairs[chair].heads == newlyweds and drawn.chairs[chair].sex is :female
  ) else panic("one bride")
  seen = drawn.chairs_where(_ => true).filter_map(chair => drawn.kin(bride, chair))
  expect seen.size == hosts.relatives.size + 3 and drawn.chairs.size == seen.size + 1
  expect hosts.relatives.size <= count and hosts.relatives.all(kin => seen.has(kin))
}

test "chairs never overlap, and nobody sits between a couple" (seed: u32, count: RelativeCount) {
  for drawn in random_trees(seed, :eskimo, :iroquois, count) {
    for index, chair in drawn.chairs {
      for later in index + 1..drawn.chairs.size {
        other = drawn.chairs[later]
        if other.generation == chair.generation { expect other.column >= chair.column + 2 }
        if drawn.kin(index, later)?.tie == :spouse { expect later == index + 1 }
      }
    }
  }
}

test "the terms are the textbook's when relatives stay at home" (
  seed: u32,
  left: Pattern,
  right: Pattern,
) {
  for drawn in random_trees(seed, left, right, seed % 10) { expect_textbook_terms(drawn) }
}
