// The colors. Whatever they show is also shown by a word or a mark, for terminals that have none.
import extra/tui { Color, Style }
import ./kinship { Pattern }

pub const faint = Style { dim: true }
pub const strong = Style { bold: true }
pub const key = Style { color: :yellow, bold: true }
pub const cursor = Style { bold: true, reverse: true }
pub const pencil = Style { italic: true }
pub const lit = Style { color: :black, background: :yellow }
pub const badge = Style { reverse: true }
pub const right = Style { color: :green, bold: true }
pub const wrong = Style { color: :red, bold: true }
pub const heart = Style { color: :red }

// A guest who won't tell their pattern has no color.
pub table color_of(pattern: Pattern?) -> Color {
  some(:eskimo)   => :cyan
  some(:hawaiian) => :green
  some(:iroquois) => :magenta
  some(:sudanese) => :numbered(208)
  some(:crow)     => :numbered(69)
  some(:omaha)    => :numbered(218)
  none            => :usual
}
