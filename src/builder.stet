// Builds one grid of a given shape, in stages: the words, the message, the decoys and the filler.
import random { Rng }
import ./board { Board }
import ./conflicts
import ./decoys
import ./fairness { are_from_search }
import ./filler
import ./grid { Shape, Spot }
import ./packing
import ./problems { Impossible, Problem }
import ./puzzle { Part, Puzzle, Request }
import ./watchlist { Watchlist }
import ./words { Word }

// Builds a puzzle of the words at these positions in the whole list. If `start` has their answers
// from an earlier search, this one goes on from there.
pub fn build(
  shape: Shape,
  whole: Request,
  positions: [Size],
  effort: Int,
  edit rng: Rng,
  start: [Spot?] = [],
) -> Part {
  claim if fails Impossible(e) { are_from_search(e.problems, whole) }

  request = whole.only(positions)
  watchlist = Watchlist(request)
  var board = Board(request, watchlist, shape)
  board.restore(start)
  packing.pack(edit board, effort, edit rng)
  Part { positions, puzzle: finish(edit board, whole.words, edit rng) }
}

// Like `build`, but the words stay at these answers, and there's no search for better ones.
pub fn build_around(
  answers: [Spot?],
  shape: Shape,
  whole: Request,
  positions: [Size],
  edit rng: Rng,
) -> Part {
  claim if fails Impossible(e) { are_from_search(e.problems, whole) }

  request = whole.only(positions)
  watchlist = Watchlist(request)
  var board = Board(request, watchlist, shape)
  board.restore(answers)
  Part { positions, puzzle: finish(edit board, whole.words, edit rng) }
}

// Fills the squares that the words have left.
fn finish(edit board: Board, whole_list: [Word], edit rng: Rng) -> Puzzle {
  claim if fails Impossible(e) { are_from_search(e.problems, old board.request) }

  problems = remaining_problems(edit board)
  if not problems.is_empty() { fail Impossible { problems } }

  var grid = board.grid
  _ = grid.write_in_gaps(board.request.message_letters())
  free = Set.of(grid.gaps())
  _ = decoys.plant(edit grid, board.request, board.watchlist, edit rng)
  if not filler.fill_with_letters(edit grid, free, whole_list, board.watchlist, edit rng) {
    fail Impossible { problems: [:unfillable] }
  }

  answers = board.spots.map(spot => spot else panic("no word is missing"))
  Puzzle { grid, answers }
}

fn remaining_problems(edit board: Board) -> List<Problem> {
  claim result.is_empty() or are_from_search(result, old board.request)

  // The words that are named as crowded out are just those that the search left off the board.
  claim every i, spot in old board.spots {
    if spot is none {
      (old board.request).words.get(i) is some(word)
        and result.has(:crowded_out(word, old board.grid.shape))
    }
  }

  claim every problem in result {
    if problem is :crowded_out(word, _) {
      any i, spot in old board.spots { spot is none and (old board.request).words.get(i) == word }
    }
  }

  shape = board.grid.shape
  var problems =
    board.missing_words().map(word => Problem.crowded_out(board.request.words[word], shape))
  if not problems.is_empty() { return problems }

  fit = board.try_message()
  if fit.lacking_squares > 0 { return [:message_too_long(fit.lacking_squares, shape)] }

  // A word can also read down the message's rows, or take some of its letters from an answer.
  for entry in fit.clashes {
    word = match entry {
      :listed(at) => board.request.words[at]
      :banned(at) => board.request.banned[at]
    }

    is_held = board.request.message is some(message) and conflicts.is_inside(word, message)
    problems.push(if is_held { :message_spells(word) } else { :message_unplaced })
  }

  problems
}
