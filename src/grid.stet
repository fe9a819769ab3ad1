// A rectangle of letters, and the lines along which it can be read.

pub const blank: Char = ' '

// y grows downwards. A direction and its opposite share an axis.
pub table Direction | dx: Int | dy: Int | axis: Size {
  right             | 1       | 0       | 0
  down              | 0       | 1       | 1
  down_right        | 1       | 1       | 2
  up_right          | 1       | -1      | 3
  left              | -1      | 0       | 0
  up                | 0       | -1      | 1
  up_left           | -1      | -1      | 2
  down_left         | -1      | 1       | 3
}

// The rules speak of every Direction, so no way of reading may be missing from the table.
claim every dx in -1..=1 {
  every dy in -1..=1 {
    (dx != 0 or dy != 0)
      == Direction.all.any(direction => direction.dx == dx and direction.dy == dy)
  }
}

pub fn Direction.label(self) -> Text { @name.replace("_", "-") }

pub fn Direction.opposite(self) -> Direction {
  claim result.dx == -@dx and result.dy == -@dy

  Direction.all.first_where(other => other != self and other.axis == @axis)
    else panic("an axis has two directions")
}

pub data Square { x: Int, y: Int }

pub fn Square.step(self, direction: Direction, count: Int) -> Square {
  Square { x: @x + direction.dx * count, y: @y + direction.dy * count }
}

// Where a word starts, and which way it runs.
pub data Spot { start: Square, direction: Direction }

pub fn Spot.square(self, offset: Int) -> Square { @start.step(@direction, offset) }

// The spot that covers the same squares from the other end.
pub fn Spot.reversed(self, length: Int) -> Spot {
  Spot { start: @square(length - 1), direction: @direction.opposite() }
}

// Whether a word of this length has the same two ends at both spots, in either order.
pub fn Spot.is_same_line(self, other: Spot, length: Int) -> Bool {
  end = @square(length - 1)
  other_end = other.square(length - 1)
  (@start == other.start and end == other_end) or (@start == other_end and end == other.start)
}

pub type Side = Int where it >= 1, "must be at least 1"
pub data Shape { width: Side, height: Side }

pub fn Shape.area(self) -> Int { @width * @height }

pub fn Shape.text(self) -> Text { "{@width}x{@height}" }

pub fn Shape.longest_line(self, direction: Direction) -> Int {
  claim every length: Int {
    if length > 0 { (length <= result) == has_room(self, length, direction) }
  }

  // The longest line starts in a corner.
  spec x = if direction.dx < 0 { @width - 1 } else { 0 }
  spec y = if direction.dy < 0 { @height - 1 } else { 0 }
  prove every length: Int {
    if length > 0 {
      has_room(self, length, direction) == stays_inside(self, length, x, y, direction)
    }
  }

  if direction.dy == 0 {
    @width
  } else if direction.dx == 0 {
    @height
  } else {
    min(@width, @height)
  }
}

// Whether a line of this many squares can start somewhere in the shape and end in it too.
pub spec fn has_room(shape: Shape, length: Int, direction: Direction) -> Bool {
  any x: Int, y: Int { stays_inside(shape, length, x, y, direction) }
}

spec fn stays_inside(shape: Shape, length: Int, x: Int, y: Int, direction: Direction) -> Bool {
  0 <= x < shape.width
    and 0 <= y < shape.height
    and 0 <= x + direction.dx * (length - 1) < shape.width
    and 0 <= y + direction.dy * (length - 1) < shape.height
}

pub fn Shape.has(self, square: Square) -> Bool {
  0 <= square.x < @width and 0 <= square.y < @height
}

// Squares are numbered in reading order.
pub fn Shape.index(self, square: Square) -> Int { square.y * @width + square.x }

pub fn Shape.square(self, index: Int) -> Square { Square { x: index % @width, y: index / @width } }

pub data Grid { shape: Shape, letters: List<Char> }

pub fn Grid.new(shape: Shape) -> Grid { Grid { shape, letters: List.filled(shape.area(), blank) } }

// Everything beyond the edges is blank.
pub fn Grid.at(self, square: Square) -> Char {
  if @shape.has(square) { @letters[@shape.index(square)] } else { blank }
}

pub fn Grid.set(edit self, square: Square, letter: Char) {
  require @shape.has(square)

  @letters[@shape.index(square)] = letter
}

// Returns the blank squares in reading order, or as many of the first as are asked for.
pub fn Grid.gaps(self, limit: Int = Int.max_value()) -> List<Square> {
  var gaps = List<Square>()
  for index, letter in @letters {
    if gaps.size == limit { break }
    if letter == blank { gaps.push(@shape.square(index)) }
  }

  gaps
}

pub fn Grid.gap_count(self) -> Int { @letters.count(letter => letter == blank) }

// Writes as many of the letters as there are gaps for, and returns the squares that they took.
pub fn Grid.write_in_gaps(edit self, letters: [Char]) -> List<Square> {
  squares = @gaps(letters.size)
  for i, square in squares { @set(square, letters[i]) }
  squares
}

pub fn Grid.shows(self, word: [Char], spot: Spot) -> Bool {
  claim result == reads(self, word, spot.start.x, spot.start.y, spot.direction)

  for offset, letter in word {
    square = spot.square(offset)
    if not @shape.has(square) or @at(square) != letter { return false }
  }

  true
}

// What it means for a word to read from column x of row y.
pub spec fn reads(grid: Grid, word: [Char], x: Int, y: Int, direction: Direction) -> Bool {
  every i in 0..word.size {
    holds(grid, x + direction.dx * i, y + direction.dy * i, word[i])
  }
}

spec fn holds(grid: Grid, x: Int, y: Int, letter: Char) -> Bool {
  0 <= x < grid.shape.width
    and 0 <= y < grid.shape.height
    and grid.letters.get(y * grid.shape.width + x) == letter
}
