// Finds a square that suits the words and the message, when the teacher gives no size.
import random { Rng }
import ./builder
import ./fairness { are_from_search }
import ./grid { Shape }
import ./problems { Impossible, Problem }
import ./puzzle { Part, Request }

// How many times the first search grows a square that had room, but failed for another reason.
const max_growths_with_room = 2

// Every square up to this one is tried before a message is refused.
const roomy_side = 15

// The last search goes through the squares this often, each time with a small part of the effort.
const quick_passes = 30
const quick_effort_divisor = 100

type Search {
  request: read Request,
  groups: [List<Size>],
  first_side: Int,
  effort: Int,
  seed: Int,
  rng: Rng,
  problems: List<Problem> = [],  // These are the reasons to give if no square is found.
}

// Makes a puzzle of each group of words, all of the same size.
pub fn make(request: Request, groups: [List<Size>], effort: Int, seed: Int) -> List<Part> {
  claim if fails Impossible(e) { are_from_search(e.problems, request) }

  var side = 1
  for group in groups { side = max(side, first_side(request.only(group))) }
  var search = Search { request, groups, first_side: side, effort, seed, rng: random.new(seed) }
  if search.grow_until_room() is some(parts) { return parts }
  if search.may_message_suit_another_square() {
    if search.try_every_square() is some(parts) { return parts }
    if search.try_every_square_quickly() is some(parts) { return parts }
  }

  fail Impossible { problems: search.problems }
}

// Five squares for every four letters leaves about half of the grid for filler once words cross.
fn first_side(request: Request) -> Int {
  var side = 1
  for word in request.words { side = max(side, word.letters.size) }
  area = request.letter_count() * 5 / 4 + request.message_letters().size
  while side * side < area { side += 1 }
  side
}

// Words that have no conflicts fit in a large enough square, since they needn't touch. But other
// problems may be there at any size, so this soon leaves them to the searches that follow it.
fn Search.grow_until_room(edit self) -> List<Part>? {
  claim if result is none { are_from_search(@problems, @request) }

  var side = @first_side, growths_left = max_growths_with_room
  loop {
    return @build_all(side, @effort) catch e {
      if not e.problems.all(problem => problem is :crowded_out(_, _) | :message_too_long(_, _)) {
        @problems = e.problems
        if growths_left == 0 { return none }
        growths_left -= 1
      }

      side += side.ceil_div(10)
      continue
    }
  }
}

// No square can break up a word of one letter.
fn Search.may_message_suit_another_square(self) -> Bool {
  @request.message is not none
    and not @problems.any(problem => problem is :message_spells(word) and word.letters.size == 1)
}

// Each width puts other letters of the message above each other, so any of them may work.
fn Search.try_every_square(edit self) -> List<Part>? {
  claim if are_from_search(old @problems, @request) { are_from_search(@problems, @request) }

  for side in @first_side..=roomy_side {
    @rng = random.new(@seed)  // This makes the same search as --size would.
    return @build_all(side, @effort) catch e {
      // A larger square has fewer accidents, so its reason is likelier to be the real one.
      if e.problems.all(problem => problem.is_message_clash()) { @problems = e.problems }
      continue
    }
  }

  none
}

// A search can get stuck on a clash with the message, which many quick ones are likelier to avoid.
fn Search.try_every_square_quickly(edit self) -> List<Part>? {
  for _ in 0..quick_passes {
    for side in @first_side..=roomy_side {
      return @build_all(side, @effort / quick_effort_divisor) catch _ { continue }
    }
  }

  none
}

fn Search.build_all(edit self, side: Int, effort: Int) -> List<Part> {
  claim if fails Impossible(e) { are_from_search(e.problems, @request) }

  shape = Shape { width: side, height: side }
  @groups.map(group => builder.build(shape, @request, group, effort, edit @rng))
}
