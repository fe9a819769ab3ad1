// Finds a square that suits the words and the message, when the teacher gives no size.
import random { Rng }
import ./builder
import ./fairness { are_from_search }
import ./grid { Shape }
import ./problems { Impossible }
import ./puzzle { Part, Request }

const max_retries = 2

// Without a size, every square up to this one is tried before a message is refused.
const roomy_side = 15

// A search can get stuck on a clash with the message, which many quick ones are likelier to avoid.
const quick_passes = 30
const quick_tries_per_puzzle = 100

// All the groups get the same size.
pub fn make_in_any_square(
  request: Request,
  groups: [List<Size>],
  effort: Int,
  rng: Rng,
) -> List<Part> {
  claim if fails Impossible(e) { are_from_search(e.problems, request) }

  var first = 1
  for group in groups { first = max(first, first_side(request.only(group))) }
  var numbers = copy rng
  make_in_growing_square(first, request, groups, effort, edit numbers) catch e {
    // No square can break up a word of one letter.
    is_hopeless =
      e.problems.any(problem => problem is :message_spells(word) and word.letters.size == 1)
    if request.message is none or is_hopeless { fail e }

    // Each width puts other letters of the message above each other, so any of them may work.
    var refusal = e
    for side in first..=roomy_side {
      numbers = rng  // This makes the same search as --size would.
      return make_in_square(side, request, groups, effort, edit numbers) catch later {
        // A larger square has fewer accidents, so its reason is likelier to be the real one.
        if later.problems.all(problem => problem.is_message_clash()) { refusal = later }
        continue
      }
    }

    quick_effort = effort / quick_tries_per_puzzle
    for _ in 0..quick_passes {
      for side in first..=roomy_side {
        return make_in_square(side, request, groups, quick_effort, edit numbers) catch _ {
          continue
        }
      }
    }

    fail refusal
  }
}

// Words that have no conflicts fit in a large enough square, since they needn't touch. But a clash
// with the message may be there at any size, so that gets only a few more tries.
fn make_in_growing_square(
  first: Int,
  request: Request,
  groups: [List<Size>],
  effort: Int,
  edit rng: Rng,
) -> List<Part> {
  claim if fails Impossible(e) { are_from_search(e.problems, request) }

  var side = first, retries_left = max_retries
  loop {
    return make_in_square(side, request, groups, effort, edit rng) catch e {
      if not e.problems.all(problem => problem is :crowded_out(_, _) | :message_too_long(_, _)) {
        if retries_left == 0 { fail e }
        retries_left -= 1
      }

      side += side.ceil_div(10)
      continue
    }
  }
}

fn make_in_square(
  side: Int,
  request: Request,
  groups: [List<Size>],
  effort: Int,
  edit rng: Rng,
) -> List<Part> {
  claim if fails Impossible(e) { are_from_search(e.problems, request) }

  shape = Shape { width: side, height: side }
  groups.map(group => builder.build(shape, request, group, effort, edit rng))
}

// Five squares for every four letters leaves about half of the grid for filler once words cross.
fn first_side(request: Request) -> Int {
  var side = 1
  for word in request.words { side = max(side, word.letters.size) }
  area = request.letter_count() * 5 / 4 + request.message_letters().size
  while side * side < area { side += 1 }
  side
}
