// A family tree of chairs, and what its chairs call each other.
import ./kinship { Kin, Pattern, Sex, Term, Tie }

// A position in `Tree.chairs`.
pub type ChairId = Size

// Stands for a couple and their children. Either parent, or both, may have stayed at home.
pub type Household = Int

pub data Chair {
  sex: Sex,
  pattern: Pattern,  // Whoever sits here speaks this way.
  born_in: Household? = none,
  heads: Household? = none,
  generation: Int,  // The oldest is 0.
  column: Int,  // A chair is two columns wide, so that a child can sit midway below two parents.
}

pub type Tree { pub readonly chairs: List<Chair>, terms: List<List<Term?>> }
  claim @terms.size == @chairs.size
  claim every row in @terms { row.size == @chairs.size }
  claim every from in 0..@chairs.size {
    every to in 0..@chairs.size { @terms[from][to] == work_out_term(@chairs, from, to) }
  }

pub fn Tree.new(take chairs: List<Chair>) -> Tree {
  terms = List.filled_by(chairs.size, from => {
    List.filled_by(chairs.size, to => work_out_term(chairs, from, to))
  })

  Tree { chairs, terms }
}

// What the guest in one chair calls the guest in another, or none if they're too distant.
pub fn Tree.term(self, from: ChairId, to: ChairId) -> Term? {
  claim result == work_out_term(@chairs, from, to)

  @terms[from][to]
}

pub fn Tree.kin(self, from: ChairId, to: ChairId) -> Kin? { find_kin(@chairs, from, to) }

// Returns whether a Crow or Omaha speaker would be speaking of a cross cousin.
pub fn Tree.is_skewed(self, from: ChairId, to: ChairId) -> Bool {
  @chairs[from].pattern.is_skewed() and @kin(from, to) is some(kin) and kin.is_cross_cousin()
}

pub fn Tree.patterns(self) -> List<Pattern> { Set.of(@chairs.map(chair => chair.pattern)).keys() }

pub fn Tree.chairs_where(self, is_wanted: fn(ChairId) -> Bool) -> List<ChairId> {
  var found = List<ChairId>()
  for chair in 0..@chairs.size {
    if is_wanted(chair) { found.push(chair) }
  }

  found
}

// Everyone that a term could mean from this chair.
pub fn Tree.meant_by(self, speaker: ChairId, term: Term) -> List<ChairId> {
  claim every chair in 0..@chairs.size { result.has(chair) == (@term(speaker, chair) == term) }

  @chairs_where(chair => @term(speaker, chair) == term)
}

// Everyone who would use a term for this chair.
pub fn Tree.users_of(self, subject: ChairId, term: Term) -> List<ChairId> {
  claim every chair in 0..@chairs.size { result.has(chair) == (@term(chair, subject) == term) }

  @chairs_where(chair => @term(chair, subject) == term)
}

fn work_out_term(chairs: [Chair], from: ChairId, to: ChairId) -> Term? {
  speaker = chairs[from]
  speaker.pattern.term(speaker.sex, try find_kin(chairs, from, to))
}

fn find_kin(chairs: [Chair], from: ChairId, to: ChairId) -> Kin? {
  Kin { tie: try find_tie(chairs, from, to), sex: chairs[to].sex }
}

// Nobody on these trees marries a relative, so two chairs have one tie at most.
fn find_tie(chairs: [Chair], from: ChairId, to: ChairId) -> Tie? {
  if from == to { return none }
  if direct_tie(chairs, from, to) is some(tie) { return tie }

  for a, near in chairs {
    first = direct_tie(chairs, from, a) else continue
    if direct_tie(chairs, a, to) is some(last) and through_one(first, near.sex, last) is some(tie) {
      return tie
    }

    for b, far in chairs {
      if direct_tie(chairs, a, b) is not some(:sibling) { continue }
      match (first, direct_tie(chairs, b, to)) {
        (:parent, some(:child)) => return :cousin(near.sex, far.sex)
        (:parent, some(:spouse)) => return :parents_siblings_spouse(near.sex, far.sex)
        (:spouse, some(:child)) => return :spouses_siblings_child(near.sex, far.sex)
        else => {}
      }
    }
  }

  none
}

fn direct_tie(chairs: [Chair], from: ChairId, to: ChairId) -> Tie? {
  (a, b) = (chairs[from], chairs[to])
  if from == to { return none }
  if is_same(a.born_in, b.heads) { return :parent }
  if is_same(a.heads, b.born_in) { return :child }
  if is_same(a.born_in, b.born_in) { return :sibling }
  if is_same(a.heads, b.heads) { return :spouse }
  none
}

fn is_same(a: Household?, b: Household?) -> Bool { a is not none and a == b }

table through_one(first: Tie, between: Sex, last: Tie) -> Tie? {
  :parent  | _ | :parent  => :grandparent(between)
  :child   | _ | :child   => :grandchild(between)
  :parent  | _ | :sibling => :parents_sibling(between)
  :sibling | _ | :child   => :siblings_child(between)
  :spouse  | _ | :parent  => :spouses_parent(between)
  :child   | _ | :spouse  => :childs_spouse(between)
  :spouse  | _ | :sibling => :spouses_sibling(between)
  :sibling | _ | :spouse  => :siblings_spouse(between)
  _        | _ | _        => none
}
