import ./puzzle { Puzzle }
import ./samples { grid_of, request_for, spot }

const empty_row = "/        "

test "decoys are unfinished words in allowed directions, and cover nearly every gap" (seed: Int) {
  request =
    request_for("planet, comet, orbit", banned: "poo, rot", directions: [:right, :down, :up_right])
  var grid = grid_of("PLANET  /COMET   /ORBIT   " + empty_row.repeat(5)), rng = random.new(seed)
  gaps = grid.gaps()
  planted = plant(edit grid, request, Watchlist(request), edit rng)
  for decoy in planted {
    letters = request.words[decoy.word].letters
    expect 2 <= decoy.length < letters.size and grid.shows(letters[..decoy.length], decoy.spot)
    expect request.directions.has(decoy.spot.direction)
  }

  for word in 0..3 {
    expect planted.any(decoy => decoy.word == word and decoy.length >= 3)
  }

  expect grid.gaps().size * 4 <= gaps.size
  expect Puzzle {
    grid,
    answers: [spot(0, 0, :right), spot(0, 1, :right), spot(0, 2, :right)],
  }.is_valid(request)
}

fn with_decoys(picture: Str, request: Request) -> Grid {
  var grid = grid_of(picture), rng = random.new(1)
  _ = plant(edit grid, request, Watchlist(request), edit rng)
  grid
}

test "a decoy isn't planted where a letter that's there would finish it" {
  request = request_for("cat", directions: [:right])
  expect with_decoys("CAT  S", request) == grid_of("CATCAS")
  expect with_decoys("CAT  T", request) == grid_of("CAT  T")
}

expect with_decoys("CAT  ", request_for("cat", banned: "tc", directions: [:right]))
  == grid_of("CAT  ")

test "the last words of a long list get decoys too" {
  alphabet = "ABCDEFGHIJKLMNOPQRST".char_list()
  list = alphabet.flat_map(letter => ["X{letter}UV", "Y{letter}UV"]).join(",")
  request = request_for(list, directions: [:right])
  var grid = grid_of("        " + empty_row.repeat(39)), rng = random.new(1)
  planted = plant(edit grid, request, Watchlist(request), edit rng)
  expect request.words.size > words_per_gap
  for word in 0..request.words.size { expect planted.any(decoy => decoy.word == word) }
}
