// Makes one checked puzzle from a request, or says what stands in the way.
import random
import ./builder
import ./conflicts
import ./fairness { is_fair, names_every_misfit }
import ./grid { Shape }
import ./lists
import ./packing
import ./problems { Impossible, Problem }
import ./puzzle { Puzzle, Request, keeps_the_rules }
import ./squares

// With no shape, this chooses a square that suits the words. A seed always gives the same puzzle.
pub fn make(
  request: Request,
  shape: Shape?,
  seed: Int,
  effort: Int = packing.usual_effort,
) -> Puzzle {
  require request.words.size > 0 and request.directions.size > 0
  claim if succeeds { keeps_the_rules(result, request) }

  // A word that's nested or too long always stops the puzzle, and each such word is named.
  claim if succeeds { names_every_misfit([], request, shape) }
  claim if fails Impossible(e) { names_every_misfit(e.problems, request, shape) }

  // A refusal gives a reason, and never calls a word nested or too long when it isn't. Nor does it
  // say that the message spells a word that it doesn't hold.
  claim if fails Impossible(e) {
    e.problems.size > 0 and every problem in e.problems { is_fair(problem, request, shape) }
  }

  problems = evident_problems(request, shape)
  if not problems.is_empty() { fail Impossible { problems } }

  everything = lists.positions(request.words.size)
  puzzle = match shape {
    some(chosen) => {
      var rng = random.new(seed)
      builder.build(chosen, request, everything, effort, edit rng).puzzle
    }
    none => squares.make(request, [everything], effort, seed)[0].puzzle
  }

  if not puzzle.is_valid(request) { panic("the search made a puzzle that breaks the rules") }
  puzzle
}

pub fn evident_problems(request: Request, shape: Shape?) -> List<Problem> {
  claim names_every_misfit(result, request, shape)
  claim every problem in result { is_fair(problem, request, shape) }

  var problems = List<Problem>()
  for nesting in conflicts.nested_words(request.words) { problems.push(:nested_word(nesting)) }
  for nesting in conflicts.nested_bans(request.banned, request.words) {
    problems.push(:nested_ban(nesting))
  }

  if shape is some(chosen) {
    for word in request.words {
      if request.directions.all(direction => word.letters.size > chosen.longest_line(direction)) {
        problems.push(:too_long(word, chosen))
      }
    }
  }

  problems
}
