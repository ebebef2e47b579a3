// The light that shows who a term could mean.
import ./kinship { Term }
import ./tree { ChairId, Tree }

// An outward light takes its chair as the speaker's, and an inward one as the one that's spoken of.
pub type Aim = outward | inward

pub data Light { chair: ChairId, term: Term, aim: Aim = :outward }

pub fn Light.lit_chairs(self, drawn: Tree) -> List<ChairId> {
  claim every other in 0..drawn.chairs.size {
    result.has(other) == match @aim {
      :outward => drawn.term(@chair, other) == @term
      :inward => drawn.term(other, @chair) == @term
    }
  }

  match @aim {
    :outward => drawn.meant_by(@chair, @term)
    :inward => drawn.users_of(@chair, @term)
  }
}

pub fn Light.reversed(self) -> Light {
  Light { ..self, aim: if @aim is :outward { :inward } else { :outward } }
}

// Steps through the terms that light someone up. `offset` is 1 or -1.
pub fn Light.with_other_term(self, drawn: Tree, offset: Int) -> Light {
  var terms = List<Term>()
  for other in 0..drawn.chairs.size {
    said = if @aim is :outward { drawn.term(@chair, other) } else { drawn.term(other, @chair) }
    if said is some(term) { terms.push_unique(term) }
  }

  at = terms.find(@term) else if offset > 0 { -1 } else { 0 }
  Light { ..self, term: terms[(at + offset).floor_mod(terms.size)] }
}
