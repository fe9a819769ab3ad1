// Makes the puzzles for a list: one if that will do, and otherwise several, if the teacher allows.
import random
import ./conflicts { is_chain, lies_inside }
import ./fairness {
  are_from_search, is_fair_refusal, names_every_hopeless_word, names_every_misfit,
}
import ./fitting
import ./grid { Shape }
import ./lists
import ./maker
import ./packing
import ./problems { Impossible }
import ./puzzle { Part, Request, keeps_the_rules }
import ./sharing { Families }
import ./squares
import ./words { Word }

pub fn make(
  request: Request,
  shape: Shape?,
  seed: Int,
  may_split: Bool,
  effort: Int = packing.usual_effort,
) -> List<Part> {
  require request.words.size > 0 and request.directions.size > 0
  claim if succeeds { all_keep_the_rules(result, request) }
  claim if succeeds and not may_split { result.size == 1 }

  // Unless the teacher chooses a size, nested words can't be kept apart in fewer grids.
  claim if succeeds and shape is none { needs_grids(request.words, result.size) }

  // A banned word inside a listed one, or a word that's too long, always stops the command and is
  // named. So is a nested word if the list may not be split, and never otherwise.
  claim if succeeds { names_every_hopeless_word([], request, shape) }
  claim if fails Impossible(e) { is_fair_refusal(e.problems, request, shape, may_split) }

  if not may_split { return in_one_grid(request, shape, seed, effort) }

  evident = maker.evident_problems(request, shape)
  problems = evident.filter(problem => problem is not :nested_word(_))
  if not problems.is_empty() { fail Impossible { problems } }

  if evident.is_empty() {
    if try_one_grid(request, shape, seed, effort) is some(parts) { return parts }
  }

  in_several_grids(request, shape, seed, effort)
}

fn in_one_grid(request: Request, shape: Shape?, seed: Int, effort: Int) -> List<Part> {
  claim if succeeds { result.size == 1 and all_keep_the_rules(result, request) }
  claim if succeeds { names_every_misfit([], request, shape) }
  claim if fails Impossible(e) { is_fair_refusal(e.problems, request, shape, false) }

  puzzle = maker.make(request, shape, seed, effort)
  [Part { positions: lists.positions(request.words.size), puzzle }]
}

// Returns none if more grids might help, and the teacher's choice of a size allows them.
fn try_one_grid(request: Request, shape: Shape?, seed: Int, effort: Int) -> List<Part>? {
  in_one_grid(request, shape, seed, effort) catch e {
    if shape is none or request.words.size == 1 { fail e }
    return none
  }
}

fn in_several_grids(request: Request, shape: Shape?, seed: Int, effort: Int) -> List<Part> {
  claim if succeeds { all_keep_the_rules(result, request) }
  claim if succeeds and shape is none { needs_grids(request.words, result.size) }
  claim if fails Impossible(e) { are_from_search(e.problems, request) }

  families = Families(request.words)
  chain = families.longest_chain()
  parts = match shape {
    some(chosen) => {
      var rng = random.new(seed)
      fitting.fit(request, families, max(chain.size, 2), chosen, effort, edit rng)
    }
    none => squares.make(request, families.share_evenly(chain.size), effort, seed)
  }

  if not are_valid(parts, request) { panic("the search made puzzles that break the rules") }
  if shape is none {
    if parts.size != chain.size or not conflicts.are_all_rivals(chain, request.words) {
      panic("the list may have more grids than it needs")
    }

    proof chain_needs_grids(chain, request.words)
  }

  parts
}

// Rule 8 in NOTES.md: any way to keep the nested words apart has at least this many grids.
spec fn needs_grids(words: [Word], needed: Int) -> Bool {
  every homes: List<Int>, count: Int {
    if keeps_apart(words, homes, count) { needed <= count }
  }
}

// `homes` gives each word one of `count` grids.
spec fn keeps_apart(words: [Word], homes: [Int], count: Int) -> Bool {
  count >= 0 and homes.size == words.size and every i, inner in words {
    0 <= homes[i] < count and every j, outer in words {
      if i != j and lies_inside(inner, outer) { homes[i] != homes[j] }
    }
  }
}

proof fn chain_needs_grids(chain: [Size], words: [Word]) {
  require is_chain(chain, words)
  claim needs_grids(words, chain.size)

  prove every homes: List<Int>, count: Int {
    if keeps_apart(words, homes, count) { chain.size <= count }
  } by {
    chain_fits(chain, words, homes, count)
  }
}

proof fn chain_fits(chain: [Size], words: [Word], homes: [Int], count: Int) {
  require is_chain(chain, words)
  claim if keeps_apart(words, homes, count) { chain.size <= count }

  if keeps_apart(words, homes, count) {
    pigeonhole_in_range(chain, word => homes.get(word) else 0, 0, count)
  }
}

// Rules 1, 2, 4, 7 and 9 in NOTES.md.
pub spec fn all_keep_the_rules(parts: [Part], request: Request) -> Bool {
  lists_each_word_once(parts, request.words.size)
    and every part in parts { is_whole_puzzle(part, request) }
}

spec fn lists_each_word_once(parts: [Part], word_count: Int) -> Bool {
  listed = parts.flat_map(part => part.positions)
  listed.size == word_count and every position in 0..word_count {
    any found in listed { found == position }
  }
}

spec fn is_whole_puzzle(part: Part, request: Request) -> Bool {
  if not part.positions.all(position => position < request.words.size) { return false }
  own = Request { ..request, words: part.positions.map(position => request.words[position]) }
  keeps_the_rules(part.puzzle, own) and has_no_nesting(own.words)
}

spec fn has_no_nesting(words: [Word]) -> Bool {
  every i, inner in words {
    every j, outer in words { i == j or not lies_inside(inner, outer) }
  }
}

fn are_valid(parts: [Part], request: Request) -> Bool {
  claim if result { all_keep_the_rules(parts, request) }

  listed = parts.flat_map(part => part.positions)
  listed.size == request.words.size
    and lists.positions(request.words.size).all(position => listed.has(position))
    and parts.all(part => is_valid(part, request))
}

fn is_valid(part: Part, request: Request) -> Bool {
  claim if result { is_whole_puzzle(part, request) }

  if not part.positions.all(position => position < request.words.size) { return false }
  own = request.only(part.positions)
  part.puzzle.is_valid(own) and conflicts.nested_words(own.words).is_empty()
}
