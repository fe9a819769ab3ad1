import unicode
import ./grid { Direction, Spot, Square }
import ./samples {
  Spelling, Tight, appearances, expect_rules_kept, grid_of, leftovers, list_of, reasons_for,
  request_for, shape_of, slight_effort, without_conflicts,
}

test "whether a word is too long depends on the directions" {
  expect reasons_for(request_for("cat, giraffe", directions: [:left]), shape_of(7, 3)).is_empty()
  expect reasons_for(request_for("cat, giraffe", directions: [:down, :up_left]), shape_of(7, 3))
    == ["GIRAFFE won't fit: it's too long for the 7x3 grid"]
}

test "a word that's crowded out is named" {
  expect reasons_for(request_for("ab, cd, wxyz"), shape_of(4, 1))
    == ["WXYZ won't fit: no room was found for it in the 4x1 grid"]
}

test "gaps that can't be filled are reported" {
  request = request_for("a", banned: "b c d e f g h i j k l m n o p q r s t u v w x y z")
  expect reasons_for(request, shape_of(1, 1)).is_empty()
  expect reasons_for(request, shape_of(2, 1)) == [Problem.unfillable.text()]
}

test "the message takes the squares that the words leave" {
  puzzle =
    make(request_for("cat, toe", directions: [:right, :down], message: "Good!"), shape_of(3, 3), 1)
  expect puzzle.grid == grid_of("CAT/GOO/ODE") or puzzle.grid == grid_of("CGO/AOD/TOE")
}

test "a message that can't be hidden is reported" {
  expect reasons_for(request_for("cat", message: "hello"), shape_of(3, 2))
    == ["the message won't fit: the 3x2 grid is 2 squares short"]
  expect reasons_for(request_for("cat", banned: "z", message: "zoo"), none)
    == ["the message spells Z in every arrangement that was tried"]
  expect reasons_for(request_for("i, cat", message: "hi"), shape_of(4, 4))
    == ["the message spells I in every arrangement that was tried"]
}

test "words are moved to break up a message that holds a listed or a banned word" {
  request = request_for(
    "frog, pond, newt",
    banned: "hell",
    directions: [:right, :down],
    message: "Hello, frog",
  )
  puzzle = make(request, shape_of(20, 20), each(1..4))
  expect leftovers(puzzle, request).starts_with("HELLOFROG")
  expect appearances(puzzle, request.words[0]) == 1 and appearances(puzzle, request.banned[0]) == 0
}

test "any list without conflicts gets a puzzle that keeps the rules" (
  listed: [Spelling; 4],
  banned: List<Spelling>,
  direction: Direction,
  more: List<Direction>,
  message_size: u8,
  seed: Int,
) {
  message = "XYZ".repeat(9).first_bytes(Int(message_size) % 27)
  request =
    without_conflicts(request_for(list_of(listed), list_of(banned), [direction] + more, message))
  expect_rules_kept(make(request, none, seed, slight_effort), request, message)
}

// No letter may follow the decoy AB here, though a row such as ABCCCC is fine.
test "a decoy gives way when no letter can stand beside it" {
  banned = "bb aba d e f g h i j k l m n o p q r s t u v w x y z"
  request = request_for("abc", banned, directions: [:right])
  expect make(request, shape_of(6, 1), each(0..20), slight_effort).grid.gaps().is_empty()
}

// Returns the squares of every unfinished word that has three letters or more and runs in an
// allowed direction. An answer's own beginning misleads nobody, so it doesn't count.
fn near_misses(puzzle: Puzzle, request: Request, word: Size) -> List<Square> {
  letters = request.words[word].letters
  var squares = List<Square>()
  for index in 0..puzzle.grid.letters.size {
    for direction in request.directions {
      spot = Spot { start: puzzle.grid.shape.square(index), direction }
      var length = 0
      while length < letters.size and puzzle.grid.at(spot.square(length)) == letters[length] {
        length += 1
      }

      if 3 <= length < letters.size {
        squares += List.filled_by(length, offset => spot.square(offset))
      }
    }
  }

  squares
}

// Filler that's drawn from the same letters covers only a few of these squares by chance.
test "the gaps of a finished puzzle are mostly decoys, and every word has one" (seed: Int) {
  request = request_for(
    "planet, comet, orbit, galaxy",
    banned: "poo, rot",
    directions: [:right, :down, :up_right],
    message: each("", "Blast off!"),
  )
  puzzle = make(request, shape_of(12, 12), seed, slight_effort)
  var misleading = Set<Square>()
  for word in 0..request.words.size {
    squares = near_misses(puzzle, request, word)
    expect not squares.is_empty()
    misleading.extend(squares)
  }

  gaps = leftovers(puzzle, request).size - request.message_letters().size
  expect misleading.size * 4 >= gaps * 3
}

test "every word that's crowded out is named, and no other" {
  request = request_for("ab, cd, ef, gh, ij")
  _ = make(request, shape_of(2, 2), each(1..4), slight_effort) catch e {
    named = request.words.filter(word => e.problems.any(p => p.text().starts_with(word.spelling)))
    expect named.size == 3 and e.problems.size == 3
    return
  }

  panic("five words don't fit in four squares")
}

// Here the message has the words' own letters, and the grid may be too small for any of it. The
// maker panics if its search breaks a rule, so this also shows that the search doesn't.
test "a tight grid gives a puzzle that keeps the rules, or a reason" (
  listed: [Spelling; 3],
  banned: Spelling,
  direction: Direction,
  more: List<Direction>,
  message: Spelling?,
  width: Tight,
  height: Tight,
  seed: Int,
) {
  spelled = message.map(letters => list_of([letters]).upper_ascii()) else ""
  request =
    without_conflicts(request_for(list_of(listed), list_of([banned]), [direction] + more, spelled))
  puzzle = make(request, Shape { width, height }, seed, slight_effort) catch e {
    // With a square for every letter, the message can't be short of room.
    if request.letter_count() + spelled.size <= width * height {
      expect not e.problems.any(problem => problem is :message_too_long(_, _))
    }

    expect not e.problems.has(:unfillable)  // Any letter from D to Z would do.
    return
  }

  expect puzzle.grid.shape == Shape { width, height }
  expect_rules_kept(puzzle, request, spelled)
}

// No two different letters of A, B and C may touch, so the filler meets many dead ends.
test "the message stays as it is when the filler beside it has to change" {
  banned = "ab ac bc d e f g h i j k l m n o p q r s t u v w x y z"
  request = request_for("é", banned, message: "aaa")
  puzzle = make(request, shape_of(4, 3), each(0..20), slight_effort)
  expect_rules_kept(puzzle, request, "AAA")
}

test "the banned word that a message spells is the one that's named" {
  expect reasons_for(request_for("cat, dog", banned: "q, z", message: "zoo"), shape_of(4, 4))
    == ["the message spells Z in every arrangement that was tried"]
}

test "an answer breaks up the message, if that costs no crossing" {
  request = request_for("cat", directions: [:right], message: "Good")
  expect make(request, shape_of(7, 1), each(1..5)).grid == grid_of("GOCATOD")
}

// Short words rule out their own letters in many of the gaps, so the filler needs others.
test "a puzzle keeps to its list's alphabet, since another's letters may look the same" (
  listed: [Spelling; 2],
  seed: Int,
) {
  [a, b, c] = each("abe", "αβε", "аве", "օսլ").char_list() else panic("there are three letters")
  list = list_of(listed).replace("b", "{b}").replace("a", "{a}").replace("c", "{c}")
  request = without_conflicts(request_for(list))
  puzzle = make(request, shape_of(8, 8), seed, slight_effort)
  expect puzzle.grid.letters.all(letter => unicode.script(letter) == unicode.script(a))
}
