// The thorn tree: a fixed grid of squares, each of them twig or open air.
import bytes { Bytes }

pub const columns = 36
pub const rows = 20

const twigs: [Str; rows] = [
  "...#.....#....#......#.....#....#...",
  "#################..#################",
  "................#..#................",
  "................####................",
  ".................##.................",
  ".................##.................",
  ".................##.................",
  ".................##.................",
  ".................##.................",
  "..#......#.......##.................",
  "###################.......#......#..",
  ".................###################",
  ".................##.........#.......",
  ".................##.........#.......",
  ".................##.................",
  ".................##.................",
  ".................##.................",
  ".................##.................",
  "................####................",
  "...............######...............",
]

pub type Row = Int where 0 <= it < rows
pub type Column = Int where 0 <= it < columns

pub data Square { row: Row, column: Column }

pub Square is Bytes

// Players name a square by its row's letter and its column's number, as in "c12".
pub Square is Shown {
  fn text(self) -> Text { "{row_letter(@row)}{@column + 1}" }
}

pub fn row_letter(row: Row) -> Char { Char(u8(row) + 'a') }

// Returns none if that's off the grid.
pub fn Square.at(row: Int, column: Int) -> Square? {
  Square { row: try Row.of(row), column: try Column.of(column) }
}

pub fn Square.parse(word: Str) -> Square? {
  letter = try word.get(0)
  if letter is not 'a'..='z' { return none }
  number = try u8.of(try word[1..].parse_digits(10))
  Square.at(Int(letter - 'a'), Int(number) - 1)
}

pub fn Square.is_twig(self) -> Bool { twigs[@row].get(@column) == '#' }

pub type Twig = Square where it.is_twig()

// How many moves a chess king would need.
pub fn Square.distance(self, other: Square) -> Int {
  max((@row - other.row).abs(), (@column - other.column).abs())
}

pub spec fn are_side_by_side(a: Square, b: Square) -> Bool {
  (a.row == b.row and (a.column == b.column + 1 or b.column == a.column + 1))
    or (a.column == b.column and (a.row == b.row + 1 or b.row == a.row + 1))
}

pub table Direction | letter: Str | rows: Int | columns: Int {
  up                | "n"         | -1        | 0
  down              | "s"         | 1         | 0
  left              | "w"         | 0         | -1
  right             | "e"         | 0         | 1
}

pub table Direction.opposite(self) -> Direction {
  :up    => :down
  :down  => :up
  :left  => :right
  :right => :left
}

// Returns none at the edge of the grid.
pub fn Square.next(self, direction: Direction) -> Square? {
  claim if result is some(next) { are_side_by_side(self, next) }

  Square.at(@row + direction.rows, @column + direction.columns)
}

// There are fewer than four at the edge of the grid.
pub fn Square.neighbors(self) -> List<Square> {
  claim every other: Square { result.has(other) == are_side_by_side(self, other) }

  Direction.all.filter_map(way => @next(way))
}

// Returns none unless the squares are side by side.
pub fn Square.direction_to(self, other: Square) -> Direction? {
  Direction.all.first_where(direction => @next(direction) == other)
}
