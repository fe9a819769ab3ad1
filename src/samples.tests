// Short ways to write the values that several modules' tests need.
import ./grid { Direction, Grid, Shape, Spot, Square }
import ./puzzle { Puzzle, Request }
import ./words { Accents, Word, parse_banned_list, parse_message, parse_spelling_list }

// Rows are separated by slashes, as in "CAT/DOG".
pub fn grid_of(picture: Str) -> Grid {
  rows = picture.split('/').map(row => row.char_list())
  Grid {
    shape: Shape { width: rows[0].size, height: rows.size },
    letters: rows.flat_map(row => row),
  }
}

pub fn spot(x: Int, y: Int, direction: Direction) -> Spot {
  Spot { start: Square { x, y }, direction }
}

pub fn request_for(
  list: Str,
  banned: Str = "",
  directions: [Direction] = Direction.all,
  message: Str = "",
  accents: Accents = :kept,
) -> Request {
  Request {
    words: parse_spelling_list(list, accents),
    directions,
    banned: parse_banned_list(banned, accents),
    message: parse_message(message, accents),
    accents,
  }
}

// With three letters, accidents are common.
pub type Letter = a | b | c
pub type Spelling = List<Letter> where 1 <= it.size <= 6

pub fn list_of(spellings: [Spelling]) -> Text {
  spellings.map(letters => letters.map(letter => letter.name).join("")).join(",")
}

// Whether either word lies inside the other. This calls none of the program's checks.
pub fn are_nested(a: Word, b: Word) -> Bool {
  [(a, b), (b, a)].any(
    ((inner, outer)) => [inner.letters, inner.letters.reversed()].any(
      run => Text.from_chars(outer.letters).contains(Text.from_chars(run))
    )
  )
}

// Tries every way to share the words, and returns the fewest grids that keep nested ones apart.
pub fn fewest_grids(words: [Word], groups: [List<Word>] = []) -> Int {
  word = words.first() else return groups.size
  var fewest = fewest_grids(words[1..], groups + [[word]])
  for i, group in groups {
    if group.any(other => are_nested(word, other)) { continue }
    var joined = copy groups
    joined[i].push(word)
    fewest = min(fewest, fewest_grids(words[1..], joined))
  }

  fewest
}

// Expects each word in one group, in the list's order and apart from any that it nests with.
pub fn expect_shared(groups: [List<Size>], words: [Word]) {
  expect groups.flat_map(group => group).sorted() == List.filled_by(words.size, i => Size(i))
  expect groups.all(group => group.is_sorted()) and groups.map(group => group[0]).is_sorted()
  for group in groups {
    expect group.all(a => group.all(b => a == b or not are_nested(words[a], words[b])))
  }
}

// Tries every way that two of the groups could share their words and keep nested ones apart, and
// returns those that are more even than the way they have.
pub fn evener_pairs(groups: [List<Size>], words: [Word]) -> List<[List<Size>; 2]> {
  var found = List<[List<Size>; 2]>()
  for larger in groups {
    for smaller in groups.filter(group => group.size < larger.size) {
      var pairs: List<[List<Size>; 2]> = [[[], []]]
      for word in larger + smaller { pairs = pairs.flat_map(pair => with_word(pair, word, words)) }

      found += pairs.filter(pair => pair.all(group => group.size > smaller.size))
    }
  }

  found
}

fn with_word(pair: [List<Size>; 2], word: Size, words: [Word]) -> List<[List<Size>; 2]> {
  var found = List<[List<Size>; 2]>()
  for side, group in pair {
    if group.any(other => are_nested(words[word], words[other])) { continue }
    var joined = copy pair
    joined[side].push(word)
    found.push(joined)
  }

  found
}

pub fn expect_even(groups: [List<Size>], words: [Word]) {
  expect evener_pairs(groups, words).is_empty()
}

type PieceLength = Int where 1 <= it <= 3
pub type Compound = List<PieceLength> where 1 <= it.size <= 4

// Lists each compound and its pieces, as with CARPET, CAR and PET. No two pieces share a letter.
pub fn list_of_compounds(compounds: [Compound]) -> Text {
  var entries = List<Text>(), next = 0x4e00
  for lengths in compounds {
    var pieces = List<Text>()
    for length in lengths {
      letters = List.filled_by(length, i => Char.of(u32(next + i)) else panic("it's a letter"))
      pieces.push(Text.from_chars(letters))
      next += length
    }

    entries += [pieces.join("")] + pieces
  }

  entries.join(",")
}

pub fn leftovers(puzzle: Puzzle, request: Request) -> Text {
  var letters = puzzle.grid.letters
  for i, answer in puzzle.answers {
    for offset in 0..request.words[i].letters.size {
      x = answer.start.x + answer.direction.dx * offset
      y = answer.start.y + answer.direction.dy * offset
      letters[y * puzzle.grid.shape.width + x] = '#'
    }
  }

  Text.from_chars(letters.filter(letter => letter != '#'))
}

// Counts appearances as a pupil would, by their two ends, and calls none of the program's checks.
pub fn appearances(puzzle: Puzzle, word: Word) -> Int {
  width = puzzle.grid.shape.width
  rows = puzzle.grid.letters.chunks(width).list()
  var ends = Set<(Int, Int)>()
  for first in 0..puzzle.grid.letters.size {
    for (dx, dy) in [(1, 0), (1, 1), (0, 1), (-1, 1), (-1, 0), (-1, -1), (0, -1), (1, -1)] {
      seen = List.filled_by(
        word.letters.size,
        i => rows.get(first / width + dy * i)?.get(first % width + dx * i) else '?',
      )
      last = first + (dy * width + dx) * (word.letters.size - 1)
      if seen == word.letters { _ = ends.add((min(first, last), max(first, last))) }
    }
  }

  ends.size
}

pub fn expect_rules_kept(puzzle: Puzzle, request: Request, message: Str) {
  expect puzzle.grid.gaps().is_empty() and leftovers(puzzle, request).starts_with(message)
  expect request.words.all(word => appearances(puzzle, word) == 1)
  expect request.banned.all(word => appearances(puzzle, word) == 0)
}
