// What several modules' tests need: short ways to write values, and slow models to compare with.
import ./conflicts
import ./grid { Direction, Grid, Shape, Spot, Square }
import ./puzzle { Puzzle, Request }
import ./refusal
import ./splitter
import ./words { Accents, Word, parse_banned_list, parse_message, parse_spelling_list }

// Grids and requests

pub fn shape_of(width: Int, height: Int) -> Shape { Shape { width, height } }

// Rows are separated by slashes, as in "CAT/DOG".
pub fn grid_of(picture: Str) -> Grid {
  rows = picture.split('/').map(row => row.char_list())
  Grid {
    shape: Shape { width: rows[0].size, height: rows.size },
    letters: rows.flat_map(row => row),
  }
}

pub fn spot(x: Int, y: Int, direction: Direction) -> Spot {
  Spot { start: Square { x, y }, direction }
}

pub fn request_for(
  list: Str,
  banned: Str = "",
  directions: [Direction] = Direction.all,
  message: Str = "",
  accents: Accents = :kept,
) -> Request {
  Request {
    words: parse_spelling_list(list, accents),
    directions,
    banned: parse_banned_list(banned, accents),
    message: parse_message(message, accents),
    accents,
  }
}

// Enough to find a puzzle, though not a good one.
pub const slight_effort = 500

// Returns nothing if the request gets its puzzles.
pub fn reasons_for(request: Request, shape: Shape?, may_split: Bool = false) -> List<Text> {
  _ = splitter.make(request, shape, 1, may_split) catch e {
    return refusal.reasons_to_give(e.problems)
  }

  []
}

// Generated input

// The side of a grid that may be too small for its words.
pub type Tight = Int where 1 <= it <= 6

// With three letters, accidents are common.
pub type Letter = a | b | c
pub type Spelling = List<Letter> where 1 <= it.size <= 6

pub fn list_of(spellings: [Spelling]) -> Text {
  spellings.map(letters => letters.map(letter => letter.name).join("")).join(",")
}

// No two of these words share a letter, so a row takes just those whose lengths add up to fit.
pub fn list_of_lengths(lengths: [Int]) -> Text { unrelated_words(lengths).join(",") }

type PieceLength = Int where 1 <= it <= 3
pub type Compound = List<PieceLength> where 1 <= it.size <= 4

// Lists each compound and its pieces, as with CARPET, CAR and PET. No two pieces share a letter.
pub fn list_of_compounds(compounds: [Compound]) -> Text {
  all_pieces = unrelated_words(compounds.flat_map(lengths => lengths.map(length => Int(length))))
  var entries = List<Text>(), used = 0
  for lengths in compounds {
    pieces = all_pieces[used..used + lengths.size]
    entries += [pieces.join("")] + pieces
    used += lengths.size
  }

  entries.join(",")
}

fn unrelated_words(lengths: [Int]) -> List<Text> {
  var words = List<Text>(), next = 0x4e00
  for length in lengths {
    letters = List.filled_by(length, i => Char.of(u32(next + i)) else panic("it's a letter"))
    words.push(Text.from_chars(letters))
    next += length
  }

  words
}

// Drops each listed word that lies inside another, and each ban that lies inside one that's left.
pub fn without_conflicts(take request: Request) -> Request {
  while conflicts.nested_words(request.words).first() is some(nesting) {
    request.words.retain(word => word != nesting.inner)
  }

  without_nested_bans(request)
}

pub fn without_nested_bans(take request: Request) -> Request {
  for nesting in conflicts.nested_bans(request.banned, request.words) {
    request.banned.retain(word => word != nesting.inner)
  }

  request
}

// A model of sharing words among grids

// Whether either word lies inside the other. This calls none of the program's checks.
pub fn are_nested(a: Word, b: Word) -> Bool {
  [(a, b), (b, a)].any(
    ((inner, outer)) => [inner.letters, inner.letters.reversed()].any(
      run => Text.from_chars(outer.letters).contains(Text.from_chars(run))
    )
  )
}

// Tries every way to share the words, and returns the fewest grids that keep nested ones apart.
pub fn fewest_grids(words: [Word], groups: [List<Word>] = []) -> Int {
  word = words.first() else return groups.size
  var fewest = fewest_grids(words[1..], groups + [[word]])
  for i, group in groups {
    if group.any(other => are_nested(word, other)) { continue }
    var joined = copy groups
    joined[i].push(word)
    fewest = min(fewest, fewest_grids(words[1..], joined))
  }

  fewest
}

// Expects each word in one group, in the list's order and apart from any that it nests with.
pub fn expect_shared(groups: [List<Size>], words: [Word]) {
  expect groups.flat_map(group => group).sorted() == List.filled_by(words.size, i => Size(i))
  expect groups.all(group => group.is_sorted()) and groups.map(group => group[0]).is_sorted()
  for group in groups {
    expect group.all(a => group.all(b => a == b or not are_nested(words[a], words[b])))
  }
}

// Tries every way that two of the groups could share their words and keep nested ones apart, and
// returns those that are more even than the way they have.
pub fn evener_pairs(groups: [List<Size>], words: [Word]) -> List<[List<Size>; 2]> {
  var found = List<[List<Size>; 2]>()
  for larger in groups {
    for smaller in groups.filter(group => group.size < larger.size) {
      var pairs: List<[List<Size>; 2]> = [[[], []]]
      for word in larger + smaller { pairs = pairs.flat_map(pair => with_word(pair, word, words)) }

      found += pairs.filter(pair => pair.all(group => group.size > smaller.size))
    }
  }

  found
}

fn with_word(pair: [List<Size>; 2], word: Size, words: [Word]) -> List<[List<Size>; 2]> {
  var found = List<[List<Size>; 2]>()
  for side, group in pair {
    if group.any(other => are_nested(words[word], words[other])) { continue }
    var joined = copy pair
    joined[side].push(word)
    found.push(joined)
  }

  found
}

pub fn expect_even(groups: [List<Size>], words: [Word]) {
  expect evener_pairs(groups, words).is_empty()
}

// A model of solving a puzzle

pub fn leftovers(puzzle: Puzzle, request: Request) -> Text {
  var letters = puzzle.grid.letters
  for i, answer in puzzle.answers {
    for offset in 0..request.words[i].letters.size {
      x = answer.start.x + answer.direction.dx * offset
      y = answer.start.y + answer.direction.dy * offset
      letters[y * puzzle.grid.shape.width + x] = '#'
    }
  }

  Text.from_chars(letters.filter(letter => letter != '#'))
}

// Counts appearances as a pupil would, by their two ends, and calls none of the program's checks.
pub fn appearances(puzzle: Puzzle, word: Word) -> Int {
  width = puzzle.grid.shape.width
  rows = puzzle.grid.letters.chunks(width).list()
  var ends = Set<(Int, Int)>()
  for first in 0..puzzle.grid.letters.size {
    for (dx, dy) in [(1, 0), (1, 1), (0, 1), (-1, 1), (-1, 0), (-1, -1), (0, -1), (1, -1)] {
      seen = List.filled_by(
        word.letters.size,
        i => rows.get(first / width + dy * i)?.get(first % width + dx * i) else '?',
      )
      last = first + (dy * width + dx) * (word.letters.size - 1)
      if seen == word.letters { _ = ends.add((min(first, last), max(first, last))) }
    }
  }

  ends.size
}

pub fn expect_rules_kept(puzzle: Puzzle, request: Request, message: Str) {
  expect puzzle.grid.gaps().is_empty() and leftovers(puzzle, request).starts_with(message)
  expect request.words.all(word => appearances(puzzle, word) == 1)
  expect request.banned.all(word => appearances(puzzle, word) == 0)
}
