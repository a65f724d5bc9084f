// Draws the tree in ASCII, whole or close up.
import ./blade { Blade }
import ./strand { Stitch, Strand, path_of }
import ./tree { Direction, Row, Square, Twig, columns, row_letter, rows }

// A close-up reaches this many squares to each side of its middle.
const close_up_rows = 4
const close_up_columns = 8

pub table Ink | across: u8 | upright: u8 {
  green       | '-'        | '|'
  dry         | '~'        | ':'
  falling     | 'x'        | 'x'
  in_beak     | '='        | '!'
}

data Line { tail: Twig?, stitches: List<Stitch>, tip: Twig?, ink: Ink }

pub type Picture {
  lines: List<Line> = [],
  tips: List<Square> = [],
  lodgers: List<(Square, u8)> = [],
}

pub fn Picture.new() -> Picture { Picture {} }

pub fn Picture.add_strand(edit self, strand: Strand, ink: Ink) {
  @lines.push(Line { tail: strand.tail, stitches: strand.stitches, tip: strand.tip, ink })
}

pub fn Picture.add_blade(edit self, blade: Blade) {
  @lines.push(Line { tail: blade.tail, stitches: blade.stitches, tip: none, ink: :in_beak })
  if blade.tip() is some(tip) { @tips.push(tip) }
}

pub fn Picture.add_lodger(edit self, square: Square, mark: u8) { @lodgers.push((square, mark)) }

// The part of the tree that a close-up shows.
pub data View { top: Int, left: Int }

pub fn View.around(middle: Square) -> View {
  View {
    top: middle.row.clamp(close_up_rows, rows - 1 - close_up_rows) - close_up_rows,
    left: middle.column.clamp(close_up_columns, columns - 1 - close_up_columns) - close_up_columns,
  }
}

fn View.bottom(self) -> Int { @top + 2 * close_up_rows }
fn View.right(self) -> Int { @left + 2 * close_up_columns }

pub fn View.has(self, square: Square) -> Bool {
  @top <= square.row <= @bottom() and @left <= square.column <= @right()
}

// Scrolls just far enough to show what's next to a square, or jumps to it if it's out of sight.
pub fn View.following(self, square: Square) -> View {
  if not @has(square) { return View.around(square) }

  var view = self
  for next in square.neighbors() {
    view.top += min(next.row - view.top, 0) + max(next.row - view.bottom(), 0)
    view.left += min(next.column - view.left, 0) + max(next.column - view.right(), 0)
  }

  view
}

pub fn Picture.whole(self) -> Text {
  canvas = @paint(2, 1)
  tens = List.filled_by(columns, i => if i < 9 { " " } else { "{(i + 1) / 10}" })
  units = List.filled_by(columns, i => "{(i + 1) % 10}")
  var text = "   {tens.join(" ")}\n   {units.join(" ")}"
  for row in 0..rows {
    text.add("\n{row_letter(row)} {canvas.text(row, 0, 2 * columns)}")
  }

  text
}

pub fn Picture.close_up(self, view: View) -> Text {
  canvas = @paint(4, 2)
  var text = ""
  for column in view.left..=view.right() { text.add("{column + 1}".pad_start(4)) }
  for y in 2 * view.top..=2 * view.bottom() {
    label = if y % 2 == 0 { row_letter(Row(y / 2)) } else { ' ' }
    line = "{label} {canvas.text(y, 4 * view.left, 4 * view.right() + 3)}"
    text.add("\n{line.trim_end()}")
  }

  text
}

// ## Painting

// Squares are `step_x` characters and `step_y` lines apart, with a margin of one at each side.
type Canvas { step_x: Int, step_y: Int, lines: List<List<u8>> }

fn Picture.paint(self, step_x: Int, step_y: Int) -> Canvas {
  blank = List.filled(columns * step_x + 1, u8(' '))
  var canvas = Canvas { step_x, step_y, lines: List.filled(rows * step_y, blank) }
  canvas.paint_tree()
  for (square, mark) in @lodgers { canvas.put(square, mark) }

  var middles = List<(Stitch, u8)>()
  for line in @lines {
    path = path_of(line.tail, line.stitches, line.tip)
    for at in 1..path.size {
      canvas.link(path[at - 1], path[at], line.ink.across, line.ink.upright)
    }

    for end in [line.tail, line.tip] {
      if end is some(twig) { canvas.put(twig, '@') }
    }

    first = if line.tail is none { 0 } else { 1 }
    for at, stitch in line.stitches { middles.push((stitch, line.mark(stitch, path, first + at))) }
  }

  // The strand on top of a crossing is painted last.
  middles.sort_by(((stitch, _)) => stitch.height)
  for (stitch, mark) in middles { canvas.put(stitch.square, mark) }

  // In a picture of the whole tree, there's no room for brackets.
  if step_x > 2 {
    for tip in @tips {
      canvas.put(tip, '(', right: -1)
      canvas.put(tip, ')', right: 1)
    }
  }

  canvas
}

// The character for a stitch, whose square is `path[at]`.
fn Line.mark(self, stitch: Stitch, path: [Square], at: Int) -> u8 {
  match stitch.course {
    :across => @ink.across
    :upright => @ink.upright
    :bent if @ink is :falling => @ink.across
    :bent => {
      (before, after) = (path[at - 1], path[at + 1])
      if (after.row > before.row) == (after.column > before.column) { '\\' } else { '/' }
    }
  }
}

fn Canvas.paint_tree(edit self) {
  for row in 0..rows {
    for column in 0..columns {
      square = Square { row, column }
      @put(square, if square.is_twig() { '#' } else { '.' })
      for way in [Direction.right, :down] {
        next = square.next(way) else continue
        if square.is_twig() and next.is_twig() { @link(square, next, '#', '#') }
      }
    }
  }
}

fn Canvas.put(edit self, square: Square, mark: u8, right: Int = 0, down: Int = 0) {
  @lines[square.row * @step_y + down][1 + square.column * @step_x + right] = mark
}

// Fills the gap between two squares that are side by side.
fn Canvas.link(edit self, from: Square, to: Square, across: u8, upright: u8) {
  if from.row == to.row {
    for gap in 1..@step_x { @put(from, across, right: gap * (to.column - from.column)) }
  } else {
    for gap in 1..@step_y { @put(from, upright, down: gap * (to.row - from.row)) }
  }
}

fn Canvas.text(self, y: Int, from_x: Int, to_x: Int) -> Text {
  @lines[y][from_x..to_x].utf8_lossy()
}
