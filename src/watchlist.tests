import ./grid { Shape }
import ./samples { grid_of, request_for, spot }

test "a word is found through each of its squares, and the way that it reads" {
  watchlist = Watchlist(request_for("dog, cat", banned: "ox"))
  grid = grid_of("TACQ/  X /  O ")
  expect watchlist.readings_through(grid, Square { x: each(0..3), y: 0 })
    == [Reading { entry: :listed(1), spot: spot(2, 0, :left) }]
  expect watchlist.readings_through(grid, Square { x: 2, y: 1 })
    == [Reading { entry: :banned(0), spot: spot(2, 2, :up) }]
  expect watchlist.readings_through(grid, Square { x: 3, y: 0 }).is_empty()
}

type Choice = Int where 0 <= it < 4

test "it finds what trying every spot finds" (choices: [Choice; 16], x: Choice, y: Choice) {
  request = request_for("", banned: "ab, abc, cca, aaab")
  grid = Grid {
    shape: Shape { width: 4, height: 4 },
    letters: choices.map(i => "ABC ".char_list()[i]),
  }

  square = Square { x, y }
  var expected = List<Reading>()
  for i, word in request.banned {
    for direction in Direction.all {
      for offset in 0..word.letters.size {
        candidate = Spot { start: square.step(direction, -offset), direction }
        if grid.shows(word.letters, candidate) {
          expected.push(Reading { entry: :banned(i), spot: candidate })
        }
      }
    }
  }

  found = Watchlist(request).readings_through(grid, square)
  expect found.size == expected.size and expected.all(reading => found.has(reading))
}
