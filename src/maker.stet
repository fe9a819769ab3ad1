// Makes a puzzle from a request, or says what stands in the way.
import random { Rng }
import ./board { Board }
import ./conflicts { Nesting, lies_inside }
import ./decoys
import ./filler
import ./grid { Shape, Spot, has_room }
import ./packing
import ./puzzle { Part, Puzzle, Request, keeps_the_rules }
import ./sharing
import ./watchlist { Watchlist }
import ./words { Word }

const max_retries = 2

pub type Problem =
  | nested_word(Nesting)
  | nested_ban(Nesting)
  | too_long(Word, Shape)
  | crowded_out(Word, Shape)
  | message_too_long(lacking_squares: Int, Shape)
  | message_spells(Word)
  | unfillable

pub data Impossible { problems: List<Problem> }

pub fn Problem.text(self) -> Text {
  match self {
    :nested_word(nesting) if nesting.inner == nesting.outer =>
      "{nesting.inner.spelling} is how two different words on the list are written in capitals"
    :nested_word(nesting) => nesting.text()
    :nested_ban(nesting) => "the banned word {nesting.text()}"
    :too_long(word, shape) => "{word.spelling} won't fit: it's too long for the {shape.text()} grid"
    :crowded_out(word, shape) =>
      "{word.spelling} won't fit: no room was found for it in the {shape.text()} grid"
    :message_too_long(lacking_squares, shape) => "the message won't fit: the {shape.text()} grid is {lacking_squares.with_noun("square", "squares")} short"
    :message_spells(word) =>
      "the message spells {word.spelling} in every arrangement that was tried"
    :unfillable => "no way was found to fill the gaps without spelling a listed or banned word"
  }
}

// With no shape, this chooses a square that suits the words. A seed always gives the same puzzle.
pub fn make(
  request: Request,
  shape: Shape?,
  seed: Int,
  effort: Int = packing.usual_effort,
) -> Puzzle {
  require request.words.size > 0 and request.directions.size > 0
  claim if succeeds { keeps_the_rules(result, request) }

  // A word that's nested or too long always stops the puzzle, and each such word is named.
  claim if succeeds { names_every_misfit([], request, shape) }
  claim if fails Impossible(e) { names_every_misfit(e.problems, request, shape) }

  // A refusal gives a reason, and never calls a word nested or too long when it isn't. Nor does it
  // say that the message spells a word that it doesn't hold.
  claim if fails Impossible(e) {
    e.problems.size > 0 and every problem in e.problems { is_fair(problem, request, shape) }
  }

  problems = evident_problems(request, shape)
  if not problems.is_empty() { fail Impossible { problems } }

  everything = sharing.positions(request.words.size)
  var rng = random.new(seed)
  puzzle = match shape {
    some(chosen) => make_in(chosen, request, everything, effort, edit rng).puzzle
    none => make_in_any_square(request, [everything], effort, edit rng)[0].puzzle
  }

  if not puzzle.is_valid(request) { panic("the search made a puzzle that breaks the rules") }
  puzzle
}

pub spec fn names_every_misfit(problems: [Problem], request: Request, shape: Shape?) -> Bool {
  names_nested_words(problems, request) and names_every_hopeless_word(problems, request, shape)
}

// These are the misfits that no sharing among grids can help.
pub spec fn names_every_hopeless_word(
  problems: [Problem],
  request: Request,
  shape: Shape?,
) -> Bool {
  names_nested_bans(problems, request) and every word in request.words {
    if shape is some(chosen) and is_too_long(word, request, chosen) {
      problems.has(:too_long(word, chosen))
    }
  }
}

spec fn names_nested_words(problems: [Problem], request: Request) -> Bool {
  every i, inner in request.words {
    every j, outer in request.words {
      if i != j and lies_inside(inner, outer) {
        any problem in problems { problem is :nested_word(nesting) and nesting.inner == inner }
      }
    }
  }
}

spec fn names_nested_bans(problems: [Problem], request: Request) -> Bool {
  every inner in request.banned {
    every outer in request.words {
      if lies_inside(inner, outer) {
        any problem in problems { problem is :nested_ban(nesting) and nesting.inner == inner }
      }
    }
  }
}

spec fn is_too_long(word: Word, request: Request, shape: Shape) -> Bool {
  every direction in request.directions { not has_room(shape, word.letters.size, direction) }
}

// The search isn't exhaustive, so this doesn't say that what it found no way to do is impossible.
pub spec fn is_fair(problem: Problem, request: Request, shape: Shape?) -> Bool {
  match problem {
    :nested_word(nesting) => lies_inside(nesting.inner, nesting.outer)
      and any i, inner in request.words {
        any j, outer in request.words { i != j and nesting == Nesting { inner, outer } }
      }
    :nested_ban(nesting) => lies_inside(nesting.inner, nesting.outer)
      and request.banned.has(nesting.inner)
      and request.words.has(nesting.outer)
    :too_long(word, chosen) =>
      shape == chosen and request.words.has(word) and is_too_long(word, request, chosen)
    :message_spells(word) => message_holds(request, word)
    else => true
  }
}

spec fn message_holds(request: Request, word: Word) -> Bool {
  request.message is some(message) and lies_inside(word, message)
}

pub spec fn are_from_search(problems: [Problem], request: Request) -> Bool {
  problems.size > 0 and every problem in problems {
    match problem {
      :nested_word(_) | :nested_ban(_) | :too_long(_, _) => false
      :message_spells(word) => message_holds(request, word)
      else => true
    }
  }
}

pub fn evident_problems(request: Request, shape: Shape?) -> List<Problem> {
  claim names_every_misfit(result, request, shape)
  claim every problem in result { is_fair(problem, request, shape) }

  var problems = List<Problem>()
  for nesting in conflicts.nested_words(request.words) { problems.push(:nested_word(nesting)) }
  for nesting in conflicts.nested_bans(request.banned, request.words) {
    problems.push(:nested_ban(nesting))
  }

  if shape is some(chosen) {
    for word in request.words {
      if request.directions.all(direction => word.letters.size > chosen.longest_line(direction)) {
        problems.push(:too_long(word, chosen))
      }
    }
  }

  problems
}

// Words that have no conflicts fit in a large enough square, since they needn't touch. But a clash
// with the message may be there at any size, so that gets only a few more tries. All the groups get
// the same size.
pub fn make_in_any_square(
  request: Request,
  groups: [List<Size>],
  effort: Int,
  edit rng: Rng,
) -> List<Part> {
  claim if fails Impossible(e) { are_from_search(e.problems, request) }

  var side = 1, retries_left = max_retries
  for group in groups { side = max(side, first_side(request.only(group))) }
  loop {
    shape = Shape { width: side, height: side }
    return groups.map(group => make_in(shape, request, group, effort, edit rng)) catch e {
      if not e.problems.all(problem => problem is :crowded_out(_, _) | :message_too_long(_, _)) {
        if retries_left == 0 { fail e }
        retries_left -= 1
      }

      side += side.ceil_div(10)
      continue
    }
  }
}

// Five squares for every four letters leaves about half of the grid for filler once words cross.
fn first_side(request: Request) -> Int {
  var side = 1
  for word in request.words { side = max(side, word.letters.size) }
  area = request.letter_count() * 5 / 4 + request.message_letters().size
  while side * side < area { side += 1 }
  side
}

// Makes a puzzle of the words at these positions in the whole list. If `start` has their answers
// from an earlier search, this one goes on from there.
pub fn make_in(
  shape: Shape,
  whole: Request,
  positions: [Size],
  effort: Int,
  edit rng: Rng,
  start: [Spot?] = [],
) -> Part {
  claim if fails Impossible(e) { are_from_search(e.problems, whole) }

  request = whole.only(positions)
  watchlist = Watchlist(request)
  var board = Board(request, watchlist, shape)
  board.restore(start)
  packing.pack(edit board, effort, edit rng)
  problems = remaining_problems(edit board)
  if not problems.is_empty() { fail Impossible { problems } }

  var grid = board.grid
  _ = grid.write_in_gaps(request.message_letters())
  free = Set.of(grid.gaps())
  _ = decoys.plant(edit grid, request, watchlist, edit rng)
  if not filler.fill_with_letters(edit grid, free, whole.words, watchlist, edit rng) {
    fail Impossible { problems: [:unfillable] }
  }

  answers = board.spots.map(spot => spot else panic("no word is missing"))
  Part { positions, puzzle: Puzzle { grid, answers } }
}

fn remaining_problems(edit board: Board) -> List<Problem> {
  claim result.is_empty() or are_from_search(result, old board.request)

  // The words that are named as crowded out are just those that the search left off the board.
  claim every i, spot in old board.spots {
    if spot is none {
      (old board.request).words.get(i) is some(word)
        and result.has(:crowded_out(word, old board.grid.shape))
    }
  }

  claim every problem in result {
    if problem is :crowded_out(word, _) {
      any i, spot in old board.spots { spot is none and (old board.request).words.get(i) == word }
    }
  }

  shape = board.grid.shape
  var problems =
    board.missing_words().map(word => Problem.crowded_out(board.request.words[word], shape))
  if not problems.is_empty() { return problems }

  fit = board.try_message()
  if fit.lacking_squares > 0 { return [:message_too_long(fit.lacking_squares, shape)] }
  for entry in fit.clashes {
    _ = problems.push_unique(:message_spells(match entry {
      :listed(word) => board.request.words[word]
      :banned(word) => board.request.banned[word]
    }))
  }

  problems
}
