// Makes the puzzles for a list: one if that will do, and otherwise several, if the teacher allows.
import random
import ./conflicts { lies_inside }
import ./fitting
import ./grid { Shape }
import ./maker { Impossible }
import ./packing
import ./puzzle { Part, Request, keeps_the_rules }
import ./sharing { Families }

pub fn make(
  request: Request,
  shape: Shape?,
  seed: Int,
  may_split: Bool,
  effort: Int = packing.usual_effort,
) -> List<Part> {
  require request.words.size > 0 and request.directions.size > 0
  claim if succeeds { all_keep_the_rules(result, request) }

  if not may_split { return in_one_grid(request, shape, seed, effort) }

  problems =
    maker.evident_problems(request, shape).filter(problem => problem is not :nested_word(_))
  if not problems.is_empty() { fail Impossible { problems } }

  families = Families(request.words)
  fewest = families.longest_chain().size
  if fewest == 1 {
    if try_one_grid(request, shape, seed, effort) is some(parts) { return parts }
  }

  var rng = random.new(seed)
  parts = match shape {
    some(chosen) => fitting.fit(request, families, max(fewest, 2), chosen, effort, edit rng)
    none => maker.make_in_any_square(request, families.share(fewest), effort, edit rng)
  }

  if not are_valid(parts, request) { panic("the search made puzzles that break the rules") }
  parts
}

// Returns none if more grids might help, and the teacher's choice of a size allows them.
fn try_one_grid(request: Request, shape: Shape?, seed: Int, effort: Int) -> List<Part>? {
  in_one_grid(request, shape, seed, effort) catch e {
    if shape is none or request.words.size == 1 { fail e }
    return none
  }
}

fn in_one_grid(request: Request, shape: Shape?, seed: Int, effort: Int) -> List<Part> {
  puzzle = maker.make(request, shape, seed, effort)
  [Part { positions: sharing.positions(request.words.size), puzzle }]
}

// Rules 1, 2, 4 and 7 in NOTES.md.
pub spec fn all_keep_the_rules(parts: [Part], request: Request) -> Bool {
  lists_each_word_once(parts, request.words.size)
    and every part in parts { is_whole_puzzle(part, request) }
}

spec fn lists_each_word_once(parts: [Part], word_count: Int) -> Bool {
  listed = parts.flat_map(part => part.positions)
  listed.size == word_count and every position in 0..word_count {
    any found in listed { found == position }
  }
}

spec fn is_whole_puzzle(part: Part, request: Request) -> Bool {
  if not part.positions.all(position => position < request.words.size) { return false }
  own = Request { ..request, words: part.positions.map(position => request.words[position]) }
  keeps_the_rules(part.puzzle, own) and every i, inner in own.words {
    every j, outer in own.words { i == j or not lies_inside(inner, outer) }
  }
}

fn are_valid(parts: [Part], request: Request) -> Bool {
  claim if result { all_keep_the_rules(parts, request) }

  listed = parts.flat_map(part => part.positions)
  listed.size == request.words.size
    and sharing.positions(request.words.size).all(position => listed.has(position))
    and parts.all(part => is_valid(part, request))
}

fn is_valid(part: Part, request: Request) -> Bool {
  claim result == is_whole_puzzle(part, request)

  if not part.positions.all(position => position < request.words.size) { return false }
  own = request.only(part.positions)
  part.puzzle.is_valid(own) and conflicts.nested_words(own.words).is_empty()
}
