import ./grid { Direction }
import ./problems { Problem }
import ./puzzle { Puzzle }
import ./samples {
  Spelling, Tight, expect_even, expect_rules_kept, expect_shared, fewest_grids, grid_of, list_of,
  reasons_for, request_for, shape_of, slight_effort, spot, without_nested_bans,
}

fn expect_whole_puzzles(parts: [Part], request: Request, message: Str) {
  expect_shared(parts.map(part => part.positions), request.words)
  for part in parts {
    expect part.puzzle.grid.shape == parts[0].puzzle.grid.shape
    own = Request { ..request, words: part.positions.map(position => request.words[position]) }
    expect_rules_kept(part.puzzle, own, message)
  }
}

test "with no size, any list gets the fewest squares, shared evenly" (
  listed: [Spelling; 6],
  banned: List<Spelling>,
  direction: Direction,
  more: List<Direction>,
  message_size: u8,
  seed: Int,
) {
  message = "XYZ".repeat(4).first_bytes(Int(message_size) % 12)
  request =
    without_nested_bans(request_for(list_of(listed), list_of(banned), [direction] + more, message))
  parts = make(request, none, seed, may_split: true, effort: slight_effort)
  expect_whole_puzzles(parts, request, message)
  expect parts.size == fewest_grids(request.words)
  expect parts[0].puzzle.grid.shape.width == parts[0].puzzle.grid.shape.height
  expect_even(parts.map(part => part.positions), request.words)
}

test "every square grows when one group needs more room" {
  request = request_for("abcd, efgh, ijkl, mnop, qrst, dcba, hgfe, lkji, ponm, tsrq", directions: [
    :down_right,
  ])
  expect make(request, none, 1, may_split: true, effort: slight_effort)
      .map(part => part.puzzle.grid.shape.text())
    == ["6x6", "6x6"]
}

test "a lone word is hidden among the whole list's letters" (seed: Int) {
  parts = make(request_for("at, caterpillar"), none, seed, may_split: true, effort: slight_effort)
  expect Set.of(parts[0].puzzle.grid.letters) == Set.of("CATERPILLAR".char_list())
}

// By chance, the filler spells QUIC in fewer than one of these rows.
test "each grid's decoys come from its own words" {
  request = request_for("k, quick", directions: [:right])
  shape = shape_of(12, 12)
  parts = make(request, shape, each(1..4), may_split: true, effort: slight_effort)
  counts = parts.map(part => Text.from_chars(part.puzzle.grid.letters).count("QUIC"))
  expect counts[0] < 4 and counts[1] > 12
}

test "the message may spell a word in the grids that don't list it" {
  request = request_for("hop, hopping", directions: [:right], message: "hop")
  parts = make(request, shape_of(10, 1), 1, may_split: true)
  expect_whole_puzzles(parts, request, "HOP")
}

test "what no sharing can mend is refused, and a nested word is never the reason" {
  request = request_for("hop, hopping, shell, caterpillar", banned: "hell")
  expect reasons_for(request, shape_of(8, 8), may_split: true) == [
    "the banned word HELL lies inside SHELL",
    "CATERPILLAR won't fit: it's too long for the 8x8 grid",
  ]
  expect reasons_for(
    request_for("i, it", message: "hi"),
    each(none, shape_of(4, 4)),
    may_split: true,
  ) == ["the message spells I in every arrangement that was tried"]
}

test "the check refuses a word that's lost, listed twice, nested or not in its grid" {
  request = request_for("at, cat", directions: [:right])
  at = Part {
    positions: [0],
    puzzle: Puzzle { grid: grid_of("ATC"), answers: [spot(0, 0, :right)] },
  }

  cat = Part { positions: [1], puzzle: Puzzle { ..at.puzzle, grid: grid_of("CAT") } }
  both = Part {
    positions: [0, 1],
    puzzle: Puzzle { ..cat.puzzle, answers: [spot(1, 0, :right), spot(0, 0, :right)] },
  }

  expect are_valid([at, cat], request)
  expect not are_valid([at], request) and not are_valid([at, at], request)
  expect not are_valid([at, cat, cat], request) and not are_valid([both], request)
  expect not are_valid([at, Part { ..cat, puzzle: at.puzzle }], request)
}

test "a grid is added for the message, or for gaps that couldn't be filled" {
  expect make(request_for("cat, dog", message: "hi"), shape_of(6, 1), 1, may_split: true).size == 2
  request = request_for("a, b", banned: "c d e f g h i j k l m n o p q r s t u v w x y z")
  expect make(request, shape_of(3, 1), 1, may_split: true).size == 2
}

test "a message that's too long is refused once, for the longest word" {
  request = request_for(each("ox, frog, cat", "frog"), message: "hello")
  expect reasons_for(request, shape_of(7, 1), may_split: true)
    == ["the message won't fit: the 7x1 grid is 2 squares short"]
}

test "a message that only several words can break up isn't refused" {
  request = request_for("ab, cd, abe, cde", banned: "xx", directions: [:right], message: "xxx")
  parts = make(request, shape_of(9, 1), each(1..4), may_split: true)
  expect_whole_puzzles(parts, request, "XXX")
}

// Here the message has the words' own letters, and the grid may be too small for any of it.
test "tight grids give puzzles that keep the rules, unless a word alone gets none" (
  listed: [Spelling; 5],
  banned: Spelling,
  direction: Direction,
  more: List<Direction>,
  message: Spelling?,
  width: Tight,
  height: Tight,
  seed: Int,
) {
  spelled = message.map(letters => list_of([letters]).upper_ascii()) else ""
  request = without_nested_bans(
    request_for(list_of(listed), list_of([banned]), [direction] + more, spelled)
  )
  shape = Shape { width, height }
  parts = make(request, shape, seed, may_split: true, effort: 20_000) catch e {
    expect not e.problems.any(problem => problem is :nested_word(_) | :crowded_out(_, _))
    for word in request.words {
      _ = maker.make(Request { ..request, words: [word] }, shape, seed, 20_000) catch _ { return }
    }

    panic("every word has a puzzle of its own")
  }

  expect parts[0].puzzle.grid.shape == shape
  expect_whole_puzzles(parts, request, spelled)
}

// Gives every other letter an accent, so that some words differ in nothing else.
fn with_accents(list: Str) -> Text {
  var text = ""
  for i, c in list.char_list() {
    text.push_char(c)
    if c != ',' and i % 2 == 0 {
      text.add(if c == 'c' { "\u{327}" } else { "\u{301}" })
    }
  }

  text
}

test "without accents, every grid is plain and keeps the rules for its plain words" (
  listed: [Spelling; 6],
  banned: List<Spelling>,
  direction: Direction,
  seed: Int,
) {
  request = without_nested_bans(
    request_for(
      with_accents(list_of(listed)),
      with_accents(list_of(banned)),
      [direction],
      "ñÿž",
      :dropped,
    )
  )
  parts = make(request, none, seed, may_split: true, effort: slight_effort)
  expect_whole_puzzles(parts, request, "NYZ")
  expect parts.all(part => part.puzzle.grid.letters.all(letter => letter is 'A'..='Z'))
  expect parts.size == fewest_grids(request.words)
}

test "four families of five go ten and ten" {
  list = ["jump", "walk", "play", "look"]
    .flat_map(stem => ["", "s", "ed", "ing", "er"].map(ending => "{stem}{ending}"))
    .join(",")
  shape = each(none, shape_of(10, 10), shape_of(50, 50))
  parts = make(request_for(list), shape, 1, may_split: true, effort: 20_000)
  expect parts.map(part => part.positions.size) == [10, 10]
}

// Wherever NO goes in four squares, the message's O is next to its N.
test "a message is only called unplaced if no grid has a word to name" {
  shape = shape_of(2, 2)
  expect reasons_for(request_for("no, go", message: "oh"), shape, may_split: true)
    == [Problem.message_unplaced.text()]
  expect reasons_for(request_for("no, ho", message: "oh"), shape, may_split: true)
    == ["the message spells HO in every arrangement that was tried"]
}
