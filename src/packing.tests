import ./grid { Direction, Shape }
import ./puzzle { Request }
import ./samples { request_for }
import ./watchlist { Watchlist }

fn packed(request: Request, width: Int, height: Int) -> Score<PackFaults> {
  watchlist = Watchlist(request)
  var board = Board(request, watchlist, Shape { width, height }), rng = random.new(1)
  pack(edit board, usual_effort, edit rng)
  pack_score(edit board)
}

fn faultless(crossings: Int) -> Score<PackFaults> {
  Score { faults: PackFaults {}, merit: F64(crossings) }
}

test "a word square is found, with every square a crossing" {
  expect packed(request_for("cow, are, bed, cab, ore, wed", directions: [:right, :down]), 3, 3)
    == faultless(9)
}

test "words with no letters in common are all placed" {
  expect packed(request_for("abc, def, ghi"), 3, 3) == faultless(0)
}

test "as few words as possible are left out" {
  expect packed(request_for("abc, def, ghi, toolong"), 3, 2).faults
    == PackFaults { missing_words: 2 }
}

// Tries every spot for the words from `first` on, and counts crossings from their squares alone.
fn most_crossings(edit board: Board, first: Int) -> Int? {
  if first == board.spots.size { return count_crossings(board) }
  if board.spots[first] is not none { return most_crossings(edit board, first + 1) }

  var totals = List<Int>()
  earlier = copy board.spots
  for index in 0..board.grid.shape.area() {
    for direction in board.request.directions {
      spot = Spot { start: board.grid.shape.square(index), direction }
      if board.gain(first, spot) is none or not board.try_place(first, spot) { continue }
      if most_crossings(edit board, first + 1) is some(total) { totals.push(total) }
      board.restore(earlier)
    }
  }

  totals.max()
}

fn count_crossings(board: Board) -> Int {
  var axes = Map<Square, Set<Size>>()
  for word, spot in board.spots.filter_map(answer => answer) {
    for offset in 0..board.letters(word).size {
      _ = axes.get_or_insert(spot.square(offset), Set()).add(spot.direction.axis)
    }
  }

  axes.count((_, through) => through.size > 1)
}

test "on a small grid it finds as many crossings as trying everything" {
  list = each(
    "cat, toe, act, ore",
    "seat, east, tear, sat",
    "noon, note, tone, ones",
    "moss, sum, emu, some",
  )
  directions: List<Direction> = each([:right, :down], [:right, :down, :down_right, :up_right])
  request = request_for(list, banned: "tes, oc", directions)
  watchlist = Watchlist(request)
  var board = Board(request, watchlist, Shape { width: 4, height: 4 })
  crossings = most_crossings(edit board, 0) else panic("these words fit")
  expect packed(request, 4, 4) == faultless(crossings)
}
