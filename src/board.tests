import ./grid { Direction }
import ./puzzle { Puzzle }
import ./samples { grid_of, request_for, spot }

fn with_board(request: Request, width: Int, height: Int, scene: fn(edit Board)) {
  watchlist = Watchlist(request)
  var board = Board(request, watchlist, Shape { width, height })
  scene(edit board)
}

test "words cross where their letters agree" {
  with_board(request_for("cat, toe"), 3, 3, (edit board) => {
    expect board.try_place(0, spot(0, 0, :right))
    expect board.gain(1, spot(0, 0, :down)) is none
    expect board.gain(1, spot(1, 1, :right)) is none
    expect board.gain(1, spot(2, 0, :down)) == 1
    expect board.try_place(1, spot(2, 0, :down))
    expect board.grid == grid_of("CAT/  O/  E") and board.crossings == 1

    board.lift([0])
    expect board.grid == grid_of("  T/  O/  E") and board.crossings == 0
  })
}

test "neighbors can't spell a banned word, or a listed one a second time" {
  with_board(
    each(request_for("at, on", banned: "oa"), request_for("at, on, ao", directions: [:right])),
    2,
    2,
    (edit board) => {
      expect board.try_place(0, spot(0, 0, :right))
      expect not board.try_place(1, spot(0, 1, :right))
      expect board.grid == grid_of("AT/  ") and board.spots[1] is none
    },
  )
}

test "a word that others spell out is placed, and stays while they do" {
  with_board(request_for("at, on, ao"), 2, 2, (edit board) => {
    expect board.try_place(0, spot(0, 0, :right)) and board.try_place(1, spot(0, 1, :right))
    expect board.spots[2] == spot(0, 0, :down)
    board.lift([2])
    expect board.spots[2] == spot(0, 0, :down)
  })
}

type Small = Int where 0 <= it < 4
type Move = place(Small, Small, Small, Direction) | lift(Small) | remember | restore

test "no series of moves leaves a stray word" (moves: List<Move>) {
  request = request_for("aba, bc, cca, dd", banned: "bb, acd")
  with_board(request, 4, 4, (edit board) => {
    var remembered = board.spots
    for move in moves {
      match move {
        :place(word, x, y, direction) => {
          if board.spots[word] is none and board.gain(word, spot(x, y, direction)) is not none {
            _ = board.try_place(word, spot(x, y, direction))
          }
        }
        :lift(word) => board.lift([word])
        :remember => remembered = board.spots
        :restore => {
          board.restore(remembered)
          expect board.spots == remembered
        }
      }

      // A word that isn't placed must not read anywhere, just like a banned one.
      var so_far = Request { ..request, words: [] }
      for word, listed in request.words {
        if board.spots[word] is none {
          so_far.banned.push(listed)
        } else {
          so_far.words.push(listed)
        }
      }

      expect Puzzle {
        grid: board.grid,
        answers: board.spots.filter_map(answer => answer),
      }.is_valid(so_far)
    }
  })
}
