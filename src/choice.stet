// The patterns that the student has chosen to practise.
import ./family
import ./kinship { Pattern }
import ./level { Level }
import ./tree { Tree }

// The picks are in the order that they were made. With none, it's the usual climb.
pub type Choice { pub readonly picks: List<Pattern> = [] }
  claim @picks.size <= 2
  claim if @picks.size == 2 { @picks[0] != @picks[1] }

pub const usual_climb = Choice {}

// A family on its own speaks the first pick. Of two families, the bride's speaks it and the groom's
// doesn't, and if there's a second pick, nothing else is spoken.
pub spec fn Choice.is_spoken_on(self, drawn: Tree, wanted: Level) -> Bool {
  @picks.size == 0 or every chair in drawn.chairs {
    if wanted.hosts is :one_family(_, _) {
      chair.pattern == @picks[0]
    } else {
      (@picks.size == 1 or chair.pattern == @picks[0] or chair.pattern == @picks[1])
        and if chair.heads == family.newlyweds {
          (chair.pattern == @picks[0]) == (chair.sex is :female)
        }
    }
  }
}

// Picks a pattern or unpicks it. Returns false for a third pick, which is refused.
pub fn Choice.toggle(edit self, pattern: Pattern) -> Bool {
  spec before = old @picks
  claim result == (before.size < 2 or before.has(pattern))
  claim if not result { @picks == before }
  claim if result and not before.has(pattern) { @picks == before + [pattern] }
  claim if before.has(pattern) { @picks == before.filter(pick => pick != pattern) }

  if @picks.has(pattern) {
    @picks.retain(pick => pick != pattern)
  } else if @picks.size < 2 {
    @picks.push(pattern)
  } else {
    return false
  }

  true
}

// Reads one name or two, as in "crow" or "Crow,OMAHA".
pub fn parse(names: Str) -> Choice? {
  var chosen = usual_climb
  for name in names.split(',') {
    pattern = try Pattern.from_name(name.lower_ascii())
    if chosen.picks.has(pattern) or not chosen.toggle(pattern) { return none }
  }

  chosen
}
