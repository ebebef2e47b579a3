// Draws a tree in the manner of a kinship chart, as large as its frame allows.
import extra/tui { Frame, Style }
import ./family
import ./palette
import ./tree { Chair, Household, Tree }

pub table Mark | sign: Str | style: Style? {
  plain        | ""        | none
  lit          | "*"       | palette.lit
  source       | "@"       | Style { color: :yellow, bold: true }  // Where the light comes from.
  doubted      | "?"       | palette.wrong
}

// What's on a chair.
pub data Look {
  name: Text? = none,
  guesses: Text = "",
  mark: Mark = :plain,
  has_cursor: Bool = false,
}

// A small chair is a symbol with a name below it, and a large one is a box.
table ChairSize | rows: Int | min_column_width: Int {
  small         | 2         | 3
  large         | 3         | 4
}

const max_column_width = 8
const max_gap = 5

pub fn min_columns(drawn: Tree) -> Int { tree_columns(drawn) * ChairSize.small.min_column_width }

pub fn min_rows(drawn: Tree) -> Int { rows_needed(drawn, :small, 1) }

// The height at which chairs become boxes, if there's the width for them.
pub fn comfortable_rows(drawn: Tree, columns: Int) -> Int {
  rows_needed(drawn, largest_chair(drawn, columns), 1)
}

fn largest_chair(drawn: Tree, columns: Int) -> ChairSize {
  if columns >= tree_columns(drawn) * ChairSize.large.min_column_width { :large } else { :small }
}

fn tree_columns(drawn: Tree) -> Int { family.last_column(drawn.chairs) + 2 }

fn last_generation(drawn: Tree) -> Int { drawn.chairs[drawn.chairs.size - 1].generation }

fn rows_needed(drawn: Tree, size: ChairSize, gap: Int) -> Int {
  rows_above(drawn) + size.rows + last_generation(drawn) * (size.rows + gap)
}

// Siblings in the oldest generation need a row for the bar that joins them.
fn rows_above(drawn: Tree) -> Int {
  has_siblings = drawn.chairs.any(chair => {
    chair.generation == 0 and chair.born_in is some(home) and children_of(drawn, home).size > 1
  })

  if has_siblings { 1 } else { 0 }
}

fn children_of(drawn: Tree, home: Household) -> List<Chair> {
  drawn.chairs.filter(chair => chair.born_in == home)
}

// `gap` is the number of rows between generations.
data Geometry { size: ChairSize, left: Int, top: Int, column_width: Int, gap: Int }

fn Geometry.new(drawn: Tree, columns: Int, rows: Int) -> Geometry {
  size: ChairSize = if rows >= comfortable_rows(drawn, columns) {
    largest_chair(drawn, columns)
  } else {
    :small
  }

  column_width = min(columns / tree_columns(drawn), max_column_width)
  gap = min((rows - rows_needed(drawn, size, 0)) / last_generation(drawn), max_gap)
  left = (columns - column_width * tree_columns(drawn)) / 2
  top = (rows - rows_needed(drawn, size, gap)) / 2 + rows_above(drawn)
  Geometry { size, left, top, column_width, gap }
}

fn Geometry.center(self, chair: Chair) -> Int { @left + (chair.column + 1) * @column_width }

fn Geometry.top_row(self, chair: Chair) -> Int { @top + chair.generation * (@size.rows + @gap) }

fn Geometry.marriage_row(self, chair: Chair) -> Int {
  @top_row(chair) + if @size is :large { 1 } else { 0 }
}

// This is odd, so that a chair has a middle cell.
fn Geometry.chair_width(self) -> Int {
  match (@size, @column_width) {
    (:small, _) => 5
    (:large, 4) => 7
    (:large, 5 | 6) => 9
    (:large, _) => 11
  }
}

// `looks` has an item for each chair.
pub fn draw(edit frame: Frame, drawn: Tree, looks: [Look]) {
  require frame.columns >= min_columns(drawn) and frame.rows >= min_rows(drawn)

  geometry = Geometry.new(drawn, frame.columns, frame.rows)
  for home in Set.of(
    drawn.chairs.flat_map(chair => [chair.born_in, chair.heads].filter_map(each_home => each_home))
  ) {
    parents = drawn.chairs.filter(chair => chair.heads == home)
    children = children_of(drawn, home)
    if children.size > 1 or (children.size == 1 and parents.size > 0) {
      draw_descent(edit frame, geometry, parents, children)
    }

    if parents is [one, other] {
      (from, to, row) = (geometry.center(one), geometry.center(other), geometry.marriage_row(one))
      frame.put(from, row, "═".repeat(to - from), palette.faint)
      if home == family.newlyweds { frame.put((from + to) / 2, row, "♥", palette.heart) }
      if children.size > 0 { frame.put((from + to) / 2, row, "╤", palette.faint) }
    }
  }

  for id, chair in drawn.chairs { draw_chair(edit frame, geometry, chair, id + 1, looks[id]) }
}

// Draws a stem down from the parents, a bar above their children, and a drop to each child.
fn draw_descent(edit frame: Frame, geometry: Geometry, parents: [Chair], children: [Chair]) {
  children_row = geometry.top_row(children[0])
  bar_row = children_row - if children[0].generation == 0 { 1 } else { (geometry.gap + 1) / 2 }
  drops = children.map(child => geometry.center(child))
  stem = if parents.is_empty() {
    none
  } else {
    some(parents.sum(parent => geometry.center(parent)) / parents.size)
  }

  if stem is some(column) {
    for row in geometry.marriage_row(parents[0]) + 1..bar_row {
      frame.put(column, row, "│", palette.faint)
    }
  }

  for column in drops {
    for row in bar_row + 1..children_row { frame.put(column, row, "│", palette.faint) }
  }

  first = min(drops[0], stem else drops[0])
  last = max(drops[drops.size - 1], stem else drops[0])
  for column in first..=last {
    piece = junction(stem == column, drops.has(column), column > first, column < last)
    frame.put(column, bar_row, piece, palette.faint)
  }
}

table junction(up: Bool, down: Bool, left: Bool, right: Bool) -> Str {
  true  | true  | true  | true  => "┼"
  true  | true  | true  | false => "┤"
  true  | true  | false | true  => "├"
  true  | false | true  | true  => "┴"
  true  | false | true  | false => "┘"
  true  | false | false | true  => "└"
  false | true  | true  | true  => "┬"
  false | true  | true  | false => "┐"
  false | true  | false | true  => "┌"
  false | false | _     | _     => "─"
  _     | _     | false | false => "│"
}

fn draw_chair(edit frame: Frame, geometry: Geometry, chair: Chair, number: Int, look: Look) {
  (center, row, width) = (geometry.center(chair), geometry.top_row(chair), geometry.chair_width())
  left = center - width / 2
  outline = look.mark.style else Style { color: palette.color_of(chair.pattern) }
  writing = look.mark.style else if look.name is none { palette.pencil } else { palette.strong }
  inside = if look.has_cursor { palette.cursor } else { writing }
  match geometry.size {
    :small => frame.put(left, row + 1, contents(look, width, "·"), inside)
    :large => {
      corners = if chair.sex is :female { ["╭", "╮", "╰", "╯"] } else { ["┌", "┐", "└", "┘"] }
      edge = "─".repeat(width - 2)
      frame.put(left, row, "{corners[0]}{edge}{corners[1]}", outline)
      frame.put(left, row + 1, "│{" ".repeat(width - 2)}│", outline)
      frame.put(left, row + 2, "{corners[2]}{edge}{corners[3]}", outline)
      frame.put(left + 1, row + 1, contents(look, width - 2, ""), inside)
    }
  }

  frame.put(
    center - look.mark.sign.size,
    row,
    "{look.mark.sign}{chair.sex.symbol}{number}",
    outline,
  )
}

// Returns a chair's name or guesses, centered in exactly this width.
fn contents(look: Look, width: Int, blank: Str) -> Text {
  written = look.name else if look.guesses.is_empty() { blank } else { look.guesses }
  shown = tui.truncate(written, width)
  " ".repeat((width - tui.display_width(shown)) / 2)
    + shown.pad_end((width + tui.display_width(shown) + 1) / 2)
}
