import ./puzzle { Puzzle, Request }
import ./samples { grid_of, request_for, spot }

// Fills a grid that has the request's one word at its top left.
fn filled(picture: Str, request: Request, seed: Int = 1) -> Grid? {
  var grid = grid_of(picture), rng = random.new(seed)
  free = Set.of(grid.gaps())
  if not fill_with_letters(edit grid, free, request.words, Watchlist(request), edit rng) {
    return none
  }

  expect grid.gaps().is_empty()
  expect Puzzle { grid, answers: [spot(0, 0, :right)] }.is_valid(request)
  grid
}

test "the filler uses the words' own letters where it can" (seed: Int) {
  expect filled("CATS/    /    /    ", request_for("cats"), seed) is some(grid)
    and grid.letters.all(letter => "CATS".char_list().has(letter))
}

test "other letters are used when the words' own would repeat a word" (seed: Int) {
  expect filled("AA /   /   ", request_for("aa", banned: "x, y, z"), seed) is not none
}

const all_but_abc = "d e f g h i j k l m n o p q r s t u v w x y z"

// A square between an A and a B can take no letter, so this grid has to be filled with just one.
test "a dead end is undone" (seed: Int) {
  request = request_for("é", banned: "ab ac bc {all_but_abc}")
  expect filled("É   /    /    /    ", request, seed) is not none
}

test "it gives up when no letter can follow the word" {
  expect filled("BB  ", request_for("bb", banned: "ab bc {all_but_abc}")) is none
}

// The list is in Cyrillic, whose В and Е look just like the Latin letters.
test "a letter hunt doesn't seem to show its letters twice" {
  expect filled("В     " + "/      ".repeat(9), request_for("в", banned: "е")) is some(grid)
    and not grid.letters.any(letter => letter is 'B' | 'E')
}
