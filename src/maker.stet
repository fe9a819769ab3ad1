// Makes a puzzle from a request, or says what stands in the way.
import random { Rng }
import ./board { Board }
import ./conflicts
import ./decoys
import ./fairness { are_from_search, is_fair, names_every_misfit }
import ./filler
import ./grid { Shape, Spot }
import ./lists
import ./packing
import ./problems { Impossible, Problem }
import ./puzzle { Part, Puzzle, Request, keeps_the_rules }
import ./watchlist { Watchlist }

const max_retries = 2

// Without a size, every square up to this one is tried before a message is refused.
const roomy_side = 15

// A search can get stuck on a clash with the message, which many quick ones are likelier to avoid.
const quick_passes = 30
const quick_tries_per_puzzle = 100

// With no shape, this chooses a square that suits the words. A seed always gives the same puzzle.
pub fn make(
  request: Request,
  shape: Shape?,
  seed: Int,
  effort: Int = packing.usual_effort,
) -> Puzzle {
  require request.words.size > 0 and request.directions.size > 0
  claim if succeeds { keeps_the_rules(result, request) }

  // A word that's nested or too long always stops the puzzle, and each such word is named.
  claim if succeeds { names_every_misfit([], request, shape) }
  claim if fails Impossible(e) { names_every_misfit(e.problems, request, shape) }

  // A refusal gives a reason, and never calls a word nested or too long when it isn't. Nor does it
  // say that the message spells a word that it doesn't hold.
  claim if fails Impossible(e) {
    e.problems.size > 0 and every problem in e.problems { is_fair(problem, request, shape) }
  }

  problems = evident_problems(request, shape)
  if not problems.is_empty() { fail Impossible { problems } }

  everything = lists.positions(request.words.size)
  var rng = random.new(seed)
  puzzle = match shape {
    some(chosen) => make_in(chosen, request, everything, effort, edit rng).puzzle
    none => make_in_any_square(request, [everything], effort, rng)[0].puzzle
  }

  if not puzzle.is_valid(request) { panic("the search made a puzzle that breaks the rules") }
  puzzle
}

pub fn evident_problems(request: Request, shape: Shape?) -> List<Problem> {
  claim names_every_misfit(result, request, shape)
  claim every problem in result { is_fair(problem, request, shape) }

  var problems = List<Problem>()
  for nesting in conflicts.nested_words(request.words) { problems.push(:nested_word(nesting)) }
  for nesting in conflicts.nested_bans(request.banned, request.words) {
    problems.push(:nested_ban(nesting))
  }

  if shape is some(chosen) {
    for word in request.words {
      if request.directions.all(direction => word.letters.size > chosen.longest_line(direction)) {
        problems.push(:too_long(word, chosen))
      }
    }
  }

  problems
}

// All the groups get the same size.
pub fn make_in_any_square(
  request: Request,
  groups: [List<Size>],
  effort: Int,
  rng: Rng,
) -> List<Part> {
  claim if fails Impossible(e) { are_from_search(e.problems, request) }

  var first = 1
  for group in groups { first = max(first, first_side(request.only(group))) }
  var numbers = copy rng
  make_in_growing_square(first, request, groups, effort, edit numbers) catch e {
    // No square can break up a word of one letter.
    is_hopeless =
      e.problems.any(problem => problem is :message_spells(word) and word.letters.size == 1)
    if request.message is none or is_hopeless { fail e }

    // Each width puts other letters of the message above each other, so any of them may work.
    var refusal = e
    for side in first..=roomy_side {
      numbers = rng  // This makes the same search as --size would.
      return make_in_square(side, request, groups, effort, edit numbers) catch later {
        // A larger square has fewer accidents, so its reason is likelier to be the real one.
        if later.problems.all(problem => problem.is_message_clash()) { refusal = later }
        continue
      }
    }

    quick_effort = effort / quick_tries_per_puzzle
    for _ in 0..quick_passes {
      for side in first..=roomy_side {
        return make_in_square(side, request, groups, quick_effort, edit numbers) catch _ {
          continue
        }
      }
    }

    fail refusal
  }
}

// Words that have no conflicts fit in a large enough square, since they needn't touch. But a clash
// with the message may be there at any size, so that gets only a few more tries.
fn make_in_growing_square(
  first: Int,
  request: Request,
  groups: [List<Size>],
  effort: Int,
  edit rng: Rng,
) -> List<Part> {
  claim if fails Impossible(e) { are_from_search(e.problems, request) }

  var side = first, retries_left = max_retries
  loop {
    return make_in_square(side, request, groups, effort, edit rng) catch e {
      if not e.problems.all(problem => problem is :crowded_out(_, _) | :message_too_long(_, _)) {
        if retries_left == 0 { fail e }
        retries_left -= 1
      }

      side += side.ceil_div(10)
      continue
    }
  }
}

fn make_in_square(
  side: Int,
  request: Request,
  groups: [List<Size>],
  effort: Int,
  edit rng: Rng,
) -> List<Part> {
  claim if fails Impossible(e) { are_from_search(e.problems, request) }

  shape = Shape { width: side, height: side }
  groups.map(group => make_in(shape, request, group, effort, edit rng))
}

// Five squares for every four letters leaves about half of the grid for filler once words cross.
fn first_side(request: Request) -> Int {
  var side = 1
  for word in request.words { side = max(side, word.letters.size) }
  area = request.letter_count() * 5 / 4 + request.message_letters().size
  while side * side < area { side += 1 }
  side
}

// Makes a puzzle of the words at these positions in the whole list. If `start` has their answers
// from an earlier search, this one goes on from there.
pub fn make_in(
  shape: Shape,
  whole: Request,
  positions: [Size],
  effort: Int,
  edit rng: Rng,
  start: [Spot?] = [],
) -> Part {
  claim if fails Impossible(e) { are_from_search(e.problems, whole) }

  request = whole.only(positions)
  watchlist = Watchlist(request)
  var board = Board(request, watchlist, shape)
  board.restore(start)
  packing.pack(edit board, effort, edit rng)
  problems = remaining_problems(edit board)
  if not problems.is_empty() { fail Impossible { problems } }

  var grid = board.grid
  _ = grid.write_in_gaps(request.message_letters())
  free = Set.of(grid.gaps())
  _ = decoys.plant(edit grid, request, watchlist, edit rng)
  if not filler.fill_with_letters(edit grid, free, whole.words, watchlist, edit rng) {
    fail Impossible { problems: [:unfillable] }
  }

  answers = board.spots.map(spot => spot else panic("no word is missing"))
  Part { positions, puzzle: Puzzle { grid, answers } }
}

fn remaining_problems(edit board: Board) -> List<Problem> {
  claim result.is_empty() or are_from_search(result, old board.request)

  // The words that are named as crowded out are just those that the search left off the board.
  claim every i, spot in old board.spots {
    if spot is none {
      (old board.request).words.get(i) is some(word)
        and result.has(:crowded_out(word, old board.grid.shape))
    }
  }

  claim every problem in result {
    if problem is :crowded_out(word, _) {
      any i, spot in old board.spots { spot is none and (old board.request).words.get(i) == word }
    }
  }

  shape = board.grid.shape
  var problems =
    board.missing_words().map(word => Problem.crowded_out(board.request.words[word], shape))
  if not problems.is_empty() { return problems }

  fit = board.try_message()
  if fit.lacking_squares > 0 { return [:message_too_long(fit.lacking_squares, shape)] }
  if fit.clashes.is_empty() { return [] }

  // A word can also read down the message's rows, or take some of its letters from an answer.
  for entry in fit.clashes {
    word = match entry {
      :listed(at) => board.request.words[at]
      :banned(at) => board.request.banned[at]
    }

    if board.request.message is some(message) and conflicts.is_inside(word, message) {
      _ = problems.push_unique(:message_spells(word))
    }
  }

  if problems.is_empty() { [:message_unplaced] } else { problems }
}
