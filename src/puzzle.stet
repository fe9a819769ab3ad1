// A finished puzzle, and the check that each one passes before anyone sees it. The check shares
// nothing with the search but the grid, so the search is free to be clever.
import ./grid { Direction, Grid, Shape, Spot, Square, reads }
import ./words { Accents, Letters, Word, is_accented, is_plain }

// What the teacher asked for.
pub data Request {
  words: List<Word>,
  directions: List<Direction>,
  banned: List<Word>,
  message: Word? = none,
  accents: Accents = :kept,
}

pub fn Request.letter_count(self) -> Int { @words.sum(word => word.letters.size) }

pub fn Request.message_letters(self) -> [Char] {
  if @message is some(message) { message.letters } else { [] }
}

// The same request, for just the words at these positions in its list.
pub fn Request.only(self, positions: [Size]) -> Request {
  Request { ..self, words: positions.map(position => @words[position]) }
}

// `answers` has a spot for each of the request's words, in the same order.
pub data Puzzle { grid: Grid, answers: List<Spot> }

// One of the puzzles that a list is shared among, and where its words stand in that list.
pub data Part { positions: List<Size>, puzzle: Puzzle }

// Counts the squares where words on different axes meet.
pub fn Puzzle.crossings(self, request: Request) -> Int {
  var axes = Map<Square, List<Size>>()
  for i, answer in @answers {
    for offset in 0..request.words[i].letters.size {
      _ = axes.get_or_insert(answer.square(offset), []).push_unique(answer.direction.axis)
    }
  }

  axes.count((_, through) => through.size > 1)
}

// Returns the first squares that no answer covers, one for each letter of the message.
pub fn Puzzle.message_squares(self, request: Request) -> List<Square> {
  spec leftovers = leftover_indexes(self, request)
  claim result.size == min(leftovers.size, request.message?.letters.size else 0)
  claim every i, square in result {
    0 <= square.x < @grid.shape.width and square.y * @grid.shape.width + square.x == leftovers[i]
  }

  @uncovered(request)
    .first_items(request.message_letters().size)
    .map(index => @grid.shape.square(index))
}

fn Puzzle.uncovered(self, request: Request) -> List<Int> {
  claim result == leftover_indexes(self, request)

  var is_taken = List.filled(@grid.letters.size, false)
  for i, answer in @answers {
    invariant every index, taken in is_taken {
      taken == any j in 0..i { covers(self, request, j, index) }
    }

    mark(edit is_taken, @grid.shape, answer, request.words[i].letters.size)
  }

  var indexes = List<Int>()
  for index, taken in is_taken {
    invariant indexes == range_list(0, index).filter(at => is_leftover(self, request, at))

    if not taken { indexes.push(index) }
  }

  indexes
}

fn mark(edit is_taken: List<Bool>, shape: Shape, answer: Spot, length: Size) {
  claim is_taken.size == old is_taken.size
  claim every index, taken in is_taken {
    taken == ((old is_taken)[index] or passes_through(shape, answer, length, index))
  }

  for offset in 0..length { is_taken[shape.index(answer.square(offset))] = true }
}

// Rules 1, 2, 4 and 9 in NOTES.md.
pub spec fn keeps_the_rules(puzzle: Puzzle, request: Request) -> Bool {
  has_each_word_once(puzzle, request)
    and has_no_banned_word(puzzle, request)
    and has_whole_message(puzzle, request)
    and has_no_unwanted_accent(puzzle, request)
}

spec fn has_each_word_once(puzzle: Puzzle, request: Request) -> Bool {
  puzzle.answers.size == request.words.size and every i, word in request.words {
    request.directions.has(puzzle.answers[i].direction)
      and reads_only_at(puzzle.grid, word.letters, puzzle.answers[i])
  }
}

spec fn has_no_banned_word(puzzle: Puzzle, request: Request) -> Bool {
  every word in request.banned { reads_nowhere(puzzle.grid, word.letters) }
}

spec fn has_whole_message(puzzle: Puzzle, request: Request) -> Bool {
  message = request.message else return true
  leftovers = leftover_indexes(puzzle, request)
  message.letters.size <= leftovers.size
    and every i, letter in message.letters { puzzle.grid.letters.get(leftovers[i]) == letter }
}

spec fn has_no_unwanted_accent(puzzle: Puzzle, request: Request) -> Bool {
  request.accents is :kept or is_plain(puzzle.grid.letters)
}

// The squares that no answer covers, by their numbers in reading order.
spec fn leftover_indexes(puzzle: Puzzle, request: Request) -> [Int] {
  range_list(0, puzzle.grid.letters.size).filter(index => is_leftover(puzzle, request, index))
}

spec fn is_leftover(puzzle: Puzzle, request: Request, index: Int) -> Bool {
  not any i in 0..puzzle.answers.size { covers(puzzle, request, i, index) }
}

spec fn covers(puzzle: Puzzle, request: Request, word: Int, index: Int) -> Bool {
  puzzle.answers.get(word) is some(answer)
    and request.words.get(word) is some(listed)
    and passes_through(puzzle.grid.shape, answer, listed.letters.size, index)
}

spec fn passes_through(shape: Shape, answer: Spot, length: Int, index: Int) -> Bool {
  any offset in 0..length {
    x = answer.start.x + answer.direction.dx * offset
    y = answer.start.y + answer.direction.dy * offset
    y * shape.width + x == index
  }
}

spec fn reads_only_at(grid: Grid, word: [Char], answer: Spot) -> Bool {
  reads(grid, word, answer.start.x, answer.start.y, answer.direction)
    and every x: Int, y: Int, direction: Direction {
      if reads(grid, word, x, y, direction) { has_same_ends(answer, word.size, x, y, direction) }
    }
}

spec fn reads_nowhere(grid: Grid, word: [Char]) -> Bool {
  every x: Int, y: Int, direction: Direction { not reads(grid, word, x, y, direction) }
}

// A palindrome also reads from its answer's far end, which is still one appearance.
spec fn has_same_ends(answer: Spot, length: Int, x: Int, y: Int, direction: Direction) -> Bool {
  first = (answer.start.x, answer.start.y)
  last =
    (first.0 + answer.direction.dx * (length - 1), first.1 + answer.direction.dy * (length - 1))
  end = (x + direction.dx * (length - 1), y + direction.dy * (length - 1))
  ((x, y) == first and end == last) or ((x, y) == last and end == first)
}

pub fn Puzzle.is_valid(self, request: Request) -> Bool {
  claim result == keeps_the_rules(self, request)

  if request.accents is :dropped and @grid.letters.any(c => is_accented(c)) { return false }
  if @answers.size != request.words.size { return false }
  for i, word in request.words {
    answer = @answers[i]
    if not request.directions.has(answer.direction) { return false }
    if not @grid.shows(word.letters, answer) { return false }
    if reads_elsewhere(@grid, word.letters, answer) { return false }
  }

  @shows_message(request)
    and request.banned.all(word => not reads_elsewhere(@grid, word.letters, none))
}

fn Puzzle.shows_message(self, request: Request) -> Bool {
  claim result == has_whole_message(self, request)

  message = request.message_letters()
  @uncovered(request).first_items(message.size).map(index => @grid.letters[index]) == message
}

// Whether the word reads anywhere but along its answer, if it has one.
fn reads_elsewhere(grid: Grid, word: Letters, answer: Spot?) -> Bool {
  claim result != every x: Int, y: Int, direction: Direction {
    is_expected(grid, word, answer, x, y, direction)
  }

  for row in 0..grid.shape.height {
    // Nothing unexpected starts in the rows above, or earlier in this one.
    invariant every x: Int, y: Int, direction: Direction {
      if y < row { is_expected(grid, word, answer, x, y, direction) }
    }

    for column in 0..grid.shape.width {
      invariant every x: Int, direction: Direction {
        if x < column { is_expected(grid, word, answer, x, row, direction) }
      }

      if starts_stray(grid, word, answer, Square { x: column, y: row }) { return true }
    }
  }

  false
}

fn starts_stray(grid: Grid, word: Letters, answer: Spot?, start: Square) -> Bool {
  claim result
    != every direction: Direction { is_expected(grid, word, answer, start.x, start.y, direction) }

  if grid.at(start) != word[0] { return false }
  for direction in Direction.all {
    spot = Spot { start, direction }
    if not grid.shows(word, spot) { continue }
    if not (answer is some(own) and own.is_same_line(spot, word.size)) { return true }
  }

  false
}

spec fn is_expected(
  grid: Grid,
  word: [Char],
  answer: Spot?,
  x: Int,
  y: Int,
  direction: Direction,
) -> Bool {
  not reads(grid, word, x, y, direction)
    or (answer is some(own) and has_same_ends(own, word.size, x, y, direction))
}
