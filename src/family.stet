// Who comes to the wedding, and where their chairs stand on the tree.
import random { Rng }
import ./kinship { Kin, Pattern, Sex }
import ./tree { Chair, ChairId, Household, Tree }

// How far a family's invitations go.
pub type Reach =
  | household  // The newlywed's siblings and grandparents.
  | one_wing   // Also aunts and uncles, with their children on the outer parent's side only.
  | both_wings

// The bride's or the groom's family. Both parents always come, so `relatives` has the others, as
// the newlywed sees them. It has no repeats, since nothing could tell two such chairs apart.
pub data Family {
  newlywed: Sex,
  pattern: Pattern,
  outer_parent: Sex,  // The one who sits farther from the other family.
  relatives: List<Kin>,
}

// The bride and groom's own household.
pub const newlyweds: Household = 0

pub fn Family.random(
  edit rng: Rng,
  newlywed: Sex,
  pattern: Pattern,
  reach: Reach,
  relative_count: Size,
) -> Family {
  outer_parent = Sex.all[rng.below(2)]
  var candidates = invitable(reach, outer_parent), relatives = List<Kin>()
  rng.shuffle(edit candidates)

  // The patterns differ most over cousins, so one of them gets the first invitation.
  if candidates.find_where(kin => kin.tie is :cousin(_, _)) is some(at) { candidates.swap(0, at) }
  for candidate in candidates {
    newcomers = party_of(candidate).filter(kin => not relatives.has(kin))
    if relatives.size + newcomers.size <= relative_count { relatives.append(newcomers) }
  }

  Family { newlywed, pattern, outer_parent, relatives }
}

fn invitable(reach: Reach, outer_parent: Sex) -> List<Kin> {
  var all = List<Kin>()
  for sex in Sex.all {
    all.push(Kin { tie: :sibling, sex })
    for parent in Sex.all {
      all.push(Kin { tie: :grandparent(parent), sex })
      if reach is :household { continue }
      all.push(Kin { tie: :parents_sibling(parent), sex })
      all.push(Kin { tie: :parents_siblings_spouse(parent, sex.opposite()), sex })
      if reach is :one_wing and parent != outer_parent { continue }
      for sibling in Sex.all { all.push(Kin { tie: :cousin(parent, sibling), sex }) }
    }
  }

  all
}

// A cousin or a spouse only comes with the aunt or uncle who links them to the family.
fn party_of(kin: Kin) -> List<Kin> {
  match kin.tie {
    :cousin(parent, sex) | :parents_siblings_spouse(parent, sex) => [
      Kin { tie: :parents_sibling(parent), sex },
      kin,
    ]
    else => [kin]
  }
}

// A tree on which the newlywed's partner comes alone, and speaks as the hosts do.
pub fn one_family_tree(hosts: Family) -> Tree {
  claim every chair in result.chairs { chair.pattern == hosts.pattern }

  finish(sketch(hosts, first_household: 1, has_partner: true).chairs)
}

// The families face each other. Neither may have cousins on its inner wing, because the newlyweds'
// marriage line runs there.
pub fn two_family_tree(left: Family, right: Family) -> Tree {
  claim every chair in result.chairs { is_with(chair, left) or is_with(chair, right) }

  first = sketch(left, first_household: 1, has_partner: false)
  second = sketch(right, first_household: first.next_household, has_partner: false)
  mirror = last_column(first.chairs) + 2 + last_column(second.chairs)
  finish(
    first.chairs + second.chairs.map(chair => Chair { ..chair, column: mirror - chair.column })
  )
}

// The chair speaks as this family does, and isn't the other family's newlywed.
pub spec fn is_with(chair: Chair, hosts: Family) -> Bool {
  chair.pattern == hosts.pattern and if chair.heads == newlyweds { chair.sex == hosts.newlywed }
}

pub fn last_column(chairs: [Chair]) -> Int {
  chairs.map(chair => chair.column).max() else panic("a family has chairs")
}

// Moves the chairs to the top left corner, and puts them in reading order.
fn finish(chairs: [Chair]) -> Tree {
  top = chairs.map(chair => chair.generation).min() else panic("a family has chairs")
  left = chairs.map(chair => chair.column).min() else panic("a family has chairs")
  moved = chairs.map(chair => Chair {
    ..chair,
    generation: chair.generation - top,
    column: chair.column - left,
  })

  Tree.new(moved.sorted_by(chair => (chair.generation, chair.column)))
}

// One family's chairs, which are added from its outer edge inward.
type Sketch {
  family: Family,
  next_household: Household,
  next_column: Int = 0,
  chairs: List<Chair> = [],
}

// A chair that has no place yet.
data Person { sex: Sex, born_in: Household? = none, heads: Household? = none }

fn sketch(family: Family, first_household: Household, has_partner: Bool) -> Sketch {
  require first_household > newlyweds

  claim result.next_household > newlyweds
  claim every chair in result.chairs {
    chair.pattern == family.pattern and (has_partner or is_with(chair, family))
  }

  var drawn = Sketch { family, next_household: first_household }
  (outer, inner) = (family.outer_parent, family.outer_parent.opposite())
  home = drawn.new_household()
  outer_home = drawn.new_household()
  inner_home = drawn.new_household()

  var children = drawn.invited(:sibling).map(sex => Person { sex, born_in: home })
  children.push(Person { sex: family.newlywed, born_in: home, heads: newlyweds })
  if has_partner {
    children.push(Person { sex: family.newlywed.opposite(), heads: newlyweds })
  }

  drawn.add_wing(outer, outer_home)
  middle = drawn.next_column + max(children.size, 2) - 1
  drawn.add_block(
    [
      Person { sex: outer, born_in: outer_home, heads: home },
      Person { sex: inner, born_in: inner_home, heads: home },
    ],
    children,
  )
  drawn.add_wing(inner, inner_home)
  drawn.add_grandparents(outer, outer_home, middle - 1)
  drawn.add_grandparents(inner, inner_home, middle + 1)
  drawn
}

fn Sketch.new_household(edit self) -> Household {
  @next_household += 1
  @next_household - 1
}

fn Sketch.invited(self, tie: kinship.Tie) -> List<Sex> {
  Sex.all.filter(sex => @family.relatives.has(Kin { tie, sex }))
}

// Adds a parent's siblings, each with their own household.
fn Sketch.add_wing(edit self, parent: Sex, born_in: Household) {
  for sex in @invited(:parents_sibling(parent)) {
    home = @new_household()
    var adults = @invited(:parents_siblings_spouse(parent, sex))
      .map(spouse => Person { sex: spouse, heads: home })
    adults.push(Person { sex, born_in, heads: home })
    if parent != @family.outer_parent { adults.reverse() }
    @add_block(adults, @invited(:cousin(parent, sex))
      .map(child => Person { sex: child, born_in: home }))
  }
}

// Adds a household's adults, centered above its children.
fn Sketch.add_block(edit self, adults: [Person], children: [Person]) {
  width = max(adults.size, children.size)
  @add_row(adults, 1, @next_column + width - adults.size)
  @add_row(children, 2, @next_column + width - children.size)
  @next_column += 2 * width
}

// Grandparents sit above the middle of their children, but stay on their own side of the family.
fn Sketch.add_grandparents(edit self, parent: Sex, heads: Household, parent_column: Int) {
  people = @invited(:grandparent(parent)).map(sex => Person { sex, heads })
  columns = @chairs.filter(chair => chair.born_in == heads).map(chair => chair.column)
  centered = (columns[0] + columns[columns.size - 1]) / 2 - (people.size - 1)
  first_column = if parent == @family.outer_parent {
    min(centered, parent_column - 2 * (people.size - 1))
  } else {
    max(centered, parent_column)
  }

  @add_row(people, 0, first_column)
}

fn Sketch.add_row(edit self, people: [Person], generation: Int, first_column: Int) {
  for index, person in people {
    Person { sex, born_in, heads } = person
    column = first_column + 2 * index
    @chairs.push(Chair { sex, pattern: @family.pattern, born_in, heads, generation, column })
  }
}

// The chairs of the newlyweds whose families are on this tree, from left to right.
pub fn hosts(drawn: Tree) -> List<ChairId> {
  drawn.chairs_where(
    id => drawn.chairs[id].heads == newlyweds and drawn.chairs[id].born_in is not none
  )
}
