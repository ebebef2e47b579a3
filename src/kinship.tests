// The textbook chart: a relative, and then the Eskimo, Hawaiian, Iroquois and Sudanese terms.
fn chart(speaker: Sex, tie: Tie, sex: Sex) -> Text {
  patterns: List<Pattern> = [:eskimo, :hawaiian, :iroquois, :sudanese]
  patterns.map(pattern => pattern.term(speaker, Kin { tie, sex }).gloss()).join(", ")
}

test "parents and their siblings" {
  speaker = each(Sex.all)
  expect chart(speaker, :parent, :male) == "father, father, father, father"
  expect chart(speaker, :parents_sibling(:male), :male) == "uncle, father, father, father's brother"
  expect chart(speaker, :parents_sibling(:male), :female) == "aunt, mother, aunt, father's sister"
  expect chart(speaker, :parents_sibling(:female), :male)
    == "uncle, father, uncle, mother's brother"
  expect chart(speaker, :parents_sibling(:female), :female)
    == "aunt, mother, mother, mother's sister"
}

test "siblings and cousins" {
  speaker = each(Sex.all)
  expect chart(speaker, :sibling, :female) == "sister, sister, sister, sister"
  expect chart(speaker, :cousin(:male, :male), :male)
    == "cousin, brother, brother, father's brother's son"
  expect chart(speaker, :cousin(:male, :female), :male)
    == "cousin, brother, cousin, father's sister's son"
  expect chart(speaker, :cousin(:female, :male), :female)
    == "cousin, sister, cousin, mother's brother's daughter"
  expect chart(speaker, :cousin(:female, :female), :female)
    == "cousin, sister, sister, mother's sister's daughter"
}

test "the Iroquois term for a sibling's child depends on who is speaking" {
  expect chart(:male, :siblings_child(:male), :male) == "nephew, son, son, brother's son"
  expect chart(:female, :siblings_child(:male), :male) == "nephew, son, nephew, brother's son"
  expect chart(:male, :siblings_child(:female), :female)
    == "niece, daughter, niece, sister's daughter"
  expect chart(:female, :siblings_child(:female), :female)
    == "niece, daughter, daughter, sister's daughter"
}

test "relatives by marriage" {
  expect chart(:male, :parents_siblings_spouse(:male, :male), :female)
    == "aunt, mother, mother, father's brother's wife"
  expect chart(:male, :parents_siblings_spouse(:male, :female), :male)
    == "uncle, father, uncle, father's sister's husband"
  expect chart(:male, :spouses_sibling(:female), :male)
    == "brother-in-law, brother-in-law, brother-in-law, wife's brother"
}

// What a man and then a woman call a cousin in Crow, and then the same in Omaha.
fn skewed_chart(parent: Sex, sibling: Sex, sex: Sex) -> Text {
  kin = Kin { tie: :cousin(parent, sibling), sex }
  [Pattern.crow, Pattern.omaha]
    .map(pattern => "{pattern.term(:male, kin).gloss()}/{pattern.term(:female, kin).gloss()}")
    .join(", ")
}

test "Crow and Omaha cross cousins" {
  expect skewed_chart(:male, :female, :male) == "father/father, nephew/son"
  expect skewed_chart(:male, :female, :female) == "aunt/aunt, niece/daughter"
  expect skewed_chart(:female, :male, :male) == "son/nephew, uncle/uncle"
  expect skewed_chart(:female, :male, :female) == "daughter/niece, mother/mother"
}
