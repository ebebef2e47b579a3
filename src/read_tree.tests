// Reads a family tree back from its picture, as a student would. It knows the chart's symbols, and
// nothing of how the program places them. It panics at any line that leads nowhere.
import extra/tui { Frame, Style }
import ./kinship { Sex }
import ./tree { Chair }

pub data Cell { symbol: Char, style: Style }

// A screen's cells, by row and then column.
pub type Grid = List<List<Cell>>

pub fn cells(frame: Frame) -> Grid {
  frame.runs().map(row => {
    drawn =
      row.flat_map(run => run.text.char_list().map(symbol => Cell { symbol, style: run.style }))
    drawn + List.filled(frame.columns - drawn.size, Cell { symbol: ' ', style: Style {} })
  })
}

pub fn text_of(row: [Cell]) -> Text { row.map(cell => "{cell.symbol}").join("") }

// A chair as it's drawn. Its sign and number are at `center` in the row `top`.
pub data SeenChair {
  number: Int,
  sex: Sex,
  mark: Char?,
  writing: Text,
  has_cursor: Bool,
  color: tui.Color,
  center: Int,
  top: Int,
  bottom: Int,
}

// Both lists are in the order of the chairs' numbers. The picture doesn't tell patterns, so those
// in `chairs` mean nothing yet.
pub data SeenTree { looks: List<SeenChair>, chairs: List<Chair>, newlyweds: List<Size> }

pub fn read_tree(take grid: Grid) -> SeenTree {
  looks = take_chairs(edit grid).sorted_by(look => look.number)
  expect looks.map(look => look.number) == List.filled_by(looks.size, index => index + 1)

  var chairs = looks.map(look => Chair {
    sex: look.sex,
    pattern: :eskimo,
    generation: look.top,
    column: look.center,
  })

  // A household is named after one of its heads, or if it has none, after its first child.
  var newlyweds = List<Size>()
  var couple_at = Map<(Int, Int), Size>()
  for id, look in looks {
    next = looks.get(id + 1) else break
    row = (look.top + look.bottom) / 2
    if next.top != look.top { continue }
    between = text_of(grid[row][look.center..next.center]).trim_chars("#")
    if between.is_blank() { continue }
    expect between.char_list().all(symbol => symbol is '═' | '╤' | '♥')
    expect chairs[id].heads is none and look.sex != next.sex
    chairs[id].heads = id
    chairs[id + 1].heads = id
    if between.contains("♥") { newlyweds.append([id, id + 1]) }
    for column in look.center..next.center {
      if grid[row][column].symbol == '╤' { couple_at[(column, row)] = id }
      grid[row][column].symbol = '#'
    }
  }

  for id, look in looks {
    if look.top == 0 or not arms(grid[look.top - 1][look.center].symbol).has((0, 1)) { continue }
    ends = follow(edit grid, (look.center, look.top - 1))
    var home = looks.size + id, children = List<Size>()
    for end in ends {
      if looks.find_where(other => (other.center, other.top) == end) is some(child) {
        children.push(child)
        continue
      }

      expect home >= looks.size  // There's one stem at most.
      home = couple_at.swap_remove(end) else lone_parent(looks, chairs, end)
      chairs[home].heads = home
    }

    for child in children { chairs[child].born_in = home }
  }

  expect couple_at.is_empty()
  expect grid.all(row => row.all(cell => cell.symbol is ' ' | '#'))
  SeenTree { looks, chairs, newlyweds }
}

fn lone_parent(looks: [SeenChair], chairs: [Chair], end: (Int, Int)) -> Size {
  parent = looks.find_where(look => (look.center, look.bottom) == end)
    else panic("a line leads nowhere at {end}")
  expect chairs[parent].heads is none
  parent
}

// Finds the chairs, and covers each with #.
fn take_chairs(edit grid: Grid) -> List<SeenChair> {
  var found = List<SeenChair>()
  for top in 0..grid.size {
    for center in 0..grid[top].size {
      sign = grid[top][center]
      if sign.symbol is not '○' | '△' { continue }
      var end = center + 1
      while end < grid[top].size and grid[top][end].symbol.is_digit() { end += 1 }
      mark = if grid[top][center - 1].symbol is '*' | '@' | '?' {
        some(grid[top][center - 1].symbol)
      } else {
        none
      }

      corner = grid[top][end..].find_where(cell => cell.symbol != '─').map(offset => end + offset)
      box_edge = if corner is some(at) and grid[top][at].symbol is '┐' | '╮' {
        corner
      } else {
        none
      }

      reach = (box_edge else (center + 3)) - center
      inside = grid[top + 1][center - reach + 1..center + reach]
      look = SeenChair {
        number: text_of(grid[top][center + 1..end]).to_int() else panic("a chair has no number"),
        sex: if sign.symbol == '○' { :female } else { :male },
        mark,
        writing: text_of(inside).trim().trim_prefix("·"),
        has_cursor: inside.all(cell => cell.style.reverse),
        color: sign.style.color,
        center,
        top,
        bottom: if box_edge is none { top + 1 } else { top + 2 },
      }

      if box_edge is none {
        cover(edit grid[top], if mark is none { center } else { center - 1 }, end)
        cover(edit grid[top + 1], center - 2, center + 3)
      } else {
        for row in top..=look.bottom { cover(edit grid[row], center - reach, center + reach + 1) }
      }

      found.push(look)
    }
  }

  found
}

fn cover(edit row: List<Cell>, from: Int, to: Int) {
  for column in from..to { row[column].symbol = '#' }
}

// Rubs out all the lines that are joined to a cell, and returns the cells at which they end.
fn follow(edit grid: Grid, start: (Int, Int)) -> List<(Int, Int)> {
  var line: List<(Int, Int)> = [start], ends = List<(Int, Int)>(), at = 0
  while at < line.size {
    (column, row) = line[at]
    for (right, down) in arms(grid[row][column].symbol) {
      next = (column + right, row + down)
      if arms(grid[next.1][next.0].symbol).has((-right, -down)) {
        line.push_unique(next)
      } else {
        ends.push(next)
      }
    }

    at += 1
  }

  for (column, row) in line { grid[row][column].symbol = ' ' }
  ends
}

// The ways that a piece of line leads, in columns and rows.
fn arms(symbol: Char) -> List<(Int, Int)> {
  var ways = List<(Int, Int)>()
  if symbol is '│' | '┼' | '┤' | '├' | '┴' | '┘' | '└' { ways.push((0, -1)) }
  if symbol is '│' | '┼' | '┤' | '├' | '┬' | '┐' | '┌' { ways.push((0, 1)) }
  if symbol is '─' | '┼' | '┤' | '┴' | '┬' | '┘' | '┐' { ways.push((-1, 0)) }
  if symbol is '─' | '┼' | '├' | '┴' | '┬' | '└' | '┌' { ways.push((1, 0)) }
  ways
}
