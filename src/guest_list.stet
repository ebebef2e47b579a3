// The list of guests, which goes between the tree and the remarks.
import extra/tui { Run, Style }
import ./family
import ./game { Game }
import ./kinship { Pattern }
import ./palette

// Lists the guests by family, women first. Those who are seated are struck out.
pub fn rows(played: Game, columns: Int) -> List<List<Run>> {
  told = played.current.puzzle.party
  var groups = List<Pattern?>(), listed = List<List<Run>>()
  for chair in family.hosts(told.tree).map(host => told.tree.chairs[host]) {
    groups.push_unique(
      if told.guests.any(guest => guest.pattern == chair.pattern) { chair.pattern } else { none }
    )
  }

  for group in groups {
    label = if groups.size > 1 and group is some(pattern) { pattern.title } else { "Guests" }
    var runs: List<Run> = [Run { text: "{label}:".pad_end(9), style: palette.faint }]
    for sex in kinship.Sex.all {
      for id, guest in told.guests {
        if guest.pattern != group or guest.sex != sex { continue }
        is_seated = played.current.board.seats[id] is not none
        style = Style {
          color: palette.color_of(group),
          bold: not is_seated,
          dim: is_seated,
          strike: is_seated,
        }

        runs.push(Run { text: " " })
        runs.push(Run { text: "{sex.symbol}{guest.name}", style })
      }
    }

    listed.append(tui.wrap(runs, columns - 2))
  }

  listed
}
