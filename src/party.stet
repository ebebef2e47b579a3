// All that the student is told, and what it means for a seating to fit it.
import ./kinship { Pattern, Sex, Term }
import ./tree { Chair, ChairId, Tree }

// A position in `Party.guests`.
pub type GuestId = Size

pub data Guest {
  name: Text,
  sex: Sex,
  pattern: Pattern?,  // This is none if the guest won't say which family they came with.
}

// The speaker says, "The subject is my term."
pub data Remark { speaker: GuestId, subject: GuestId, term: Term }

pub data Party { tree: Tree, guests: List<Guest>, remarks: List<Remark> }

// Each guest's chair, or none for one who is still standing.
pub type Seats = List<ChairId?>

pub fn Guest.suits(self, chair: Chair) -> Bool {
  @sex == chair.sex and (@pattern is none or @pattern == chair.pattern)
}

pub fn Remark.involves(self, guest: GuestId) -> Bool { @speaker == guest or @subject == guest }

// A seating lists each guest's chair. It fits if all have suitable chairs of their own, and every
// remark is true from its speaker's chair.
pub spec fn fits(party: Party, seating: [ChairId]) -> Bool {
  seating.size == party.guests.size
    and every guest in 0..seating.size {
      seating[guest] < party.tree.chairs.size
        and party.guests[guest].suits(party.tree.chairs[seating[guest]])
    }
    and every a in 0..seating.size {
      every b in 0..seating.size { a == b or seating[a] != seating[b] }
    }
    and every remark in party.remarks {
      remark.speaker < seating.size
        and remark.subject < seating.size
        and party.tree.term(seating[remark.speaker], seating[remark.subject]) == remark.term
    }
}

// Returns whether a full seating leaves those who are already seated where they are.
pub spec fn completes(seating: [ChairId], seats: [ChairId?]) -> Bool {
  seats.size == seating.size
    and every guest in 0..seats.size { seats[guest] is none or seats[guest] == seating[guest] }
}

pub fn Party.accepts(self, seating: [ChairId]) -> Bool {
  claim result == fits(self, seating)

  if seating.size != @guests.size { return false }
  for guest, chair in seating {
    if chair >= @tree.chairs.size or not @guests[guest].suits(@tree.chairs[chair]) { return false }
    if seating[..guest].has(chair) { return false }
  }

  @remarks.all(remark => {
    remark.speaker < seating.size
      and remark.subject < seating.size
      and @tree.term(seating[remark.speaker], seating[remark.subject]) == remark.term
  })
}

// Returns whether a remark is true as its two guests are seated, or none if either is standing.
pub fn Party.verdict(self, remark: Remark, seats: [ChairId?]) -> Bool? {
  @tree.term(try seats[remark.speaker], try seats[remark.subject]) == remark.term
}

pub fn Party.nobody_seated(self) -> Seats { @guests.map(_ => none) }

// The patterns that a guest might speak in, for all that the student has been told.
pub fn Party.possible_patterns(self, guest: GuestId) -> List<Pattern> {
  if @guests[guest].pattern is some(pattern) { return [pattern] }
  @tree.patterns()
}

// The key that seats a guest is their initial.
pub fn Guest.key(self) -> Char { Char(@name[0]).lower_ascii() }
