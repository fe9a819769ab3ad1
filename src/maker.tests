import ./grid { Direction }
import ./samples { request_for }

const slight_effort = 500

fn problems_with(request: Request, width: Int, height: Int) -> List<Text> {
  _ = make(request, Shape { width, height }, 1) catch e {
    return e.problems.map(problem => problem.text())
  }

  []
}

test "whether a word is too long depends on the directions" {
  expect problems_with(request_for("cat, giraffe", directions: [:left]), 7, 3).is_empty()
  expect problems_with(request_for("cat, giraffe", directions: [:down, :up_left]), 7, 3)
    == ["GIRAFFE won't fit: it's too long for the 7x3 grid"]
}

test "a word that's crowded out is named" {
  expect problems_with(request_for("ab, cd, wxyz"), 4, 1)
    == ["WXYZ won't fit: no room was found for it in the 4x1 grid"]
}

test "gaps that can't be filled are reported" {
  request = request_for("a", banned: "b c d e f g h i j k l m n o p q r s t u v w x y z")
  expect problems_with(request, 1, 1).is_empty()
  expect problems_with(request, 2, 1) == [Problem.unfillable.text()]
}

test "the square grows until the words fit" {
  request = request_for("abc, def, ghi, jkl, mno", directions: [:down_right])
  expect first_side(request) == 5
  expect make(request, none, 1).grid.shape == Shape { width: 5, height: 5 }
  crowded = request_for("abcd, efgh, ijkl, mnop, qrst", directions: [:down_right])
  expect first_side(crowded) == 5
  expect make(crowded, none, 1).grid.shape == Shape { width: 6, height: 6 }
}

// With three letters, accidents are common.
type Letter = a | b | c
type Spelling = List<Letter> where 1 <= it.size <= 6

fn list_of(spellings: [Spelling]) -> Text {
  spellings.map(letters => letters.map(letter => letter.name).join("")).join(",")
}

// Counts appearances as a pupil would, by their two ends, and calls none of the program's checks.
fn appearances(puzzle: Puzzle, word: Word) -> Int {
  width = puzzle.grid.shape.width
  rows = puzzle.grid.letters.chunks(width).list()
  var ends = Set<(Int, Int)>()
  for first in 0..puzzle.grid.letters.size {
    for (dx, dy) in [(1, 0), (1, 1), (0, 1), (-1, 1), (-1, 0), (-1, -1), (0, -1), (1, -1)] {
      seen = List.filled_by(
        word.letters.size,
        i => rows.get(first / width + dy * i)?.get(first % width + dx * i) else '?',
      )
      last = first + (dy * width + dx) * (word.letters.size - 1)
      if seen == word.letters { _ = ends.add((min(first, last), max(first, last))) }
    }
  }

  ends.size
}

test "any list without conflicts gets a puzzle that keeps the rules" (
  listed: [Spelling; 4],
  banned: List<Spelling>,
  direction: Direction,
  more: List<Direction>,
  seed: Int,
) {
  var request = request_for(list_of(listed), list_of(banned), [direction] + more)
  while conflicts.nested_words(request.words).first() is some(nesting) {
    request.words.retain(word => word != nesting.inner)
  }

  for nesting in conflicts.nested_bans(request.banned, request.words) {
    request.banned.retain(word => word != nesting.inner)
  }

  puzzle = make(request, none, seed, slight_effort)
  expect puzzle.grid.gaps().is_empty()
  expect request.words.all(word => appearances(puzzle, word) == 1)
  expect request.banned.all(word => appearances(puzzle, word) == 0)
}
