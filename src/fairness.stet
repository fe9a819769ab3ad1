// What makes a refusal fair: it names every word that it has to, and gives no false reason. These
// are the terms of the claims on the search, and none of them runs.
import ./conflicts { Nesting, lies_inside }
import ./grid { Shape, has_room }
import ./problems { Problem }
import ./puzzle { Request }
import ./words { Word }

pub spec fn is_fair_refusal(
  problems: [Problem],
  request: Request,
  shape: Shape?,
  may_split: Bool,
) -> Bool {
  problems.size > 0
    and (every problem in problems { is_fair(problem, request, shape) })
    and if may_split {
      names_every_hopeless_word(problems, request, shape)
        and every problem in problems { problem is not :nested_word(_) }
    } else {
      names_every_misfit(problems, request, shape)
    }
}

pub spec fn names_every_misfit(problems: [Problem], request: Request, shape: Shape?) -> Bool {
  names_nested_words(problems, request) and names_every_hopeless_word(problems, request, shape)
}

// These are the misfits that no sharing among grids can help.
pub spec fn names_every_hopeless_word(
  problems: [Problem],
  request: Request,
  shape: Shape?,
) -> Bool {
  names_nested_bans(problems, request) and every word in request.words {
    if shape is some(chosen) and is_too_long(word, request, chosen) {
      problems.has(:too_long(word, chosen))
    }
  }
}

spec fn names_nested_words(problems: [Problem], request: Request) -> Bool {
  every i, inner in request.words {
    every j, outer in request.words {
      if i != j and lies_inside(inner, outer) {
        any problem in problems { problem is :nested_word(nesting) and nesting.inner == inner }
      }
    }
  }
}

spec fn names_nested_bans(problems: [Problem], request: Request) -> Bool {
  every inner in request.banned {
    every outer in request.words {
      if lies_inside(inner, outer) { problems.has(:nested_ban(Nesting { inner, outer })) }
    }
  }
}

spec fn is_too_long(word: Word, request: Request, shape: Shape) -> Bool {
  every direction in request.directions { not has_room(shape, word.letters.size, direction) }
}

// The search isn't exhaustive, so this doesn't say that what it found no way to do is impossible.
pub spec fn is_fair(problem: Problem, request: Request, shape: Shape?) -> Bool {
  match problem {
    :nested_word(nesting) => lies_inside(nesting.inner, nesting.outer)
      and any i, inner in request.words {
        any j, outer in request.words { i != j and nesting == Nesting { inner, outer } }
      }
    :nested_ban(nesting) => lies_inside(nesting.inner, nesting.outer)
      and request.banned.has(nesting.inner)
      and request.words.has(nesting.outer)
    :too_long(word, chosen) =>
      shape == chosen and request.words.has(word) and is_too_long(word, request, chosen)
    :message_spells(word) => message_holds(request, word)
    else => true
  }
}

spec fn message_holds(request: Request, word: Word) -> Bool {
  request.message is some(message) and lies_inside(word, message)
}

pub spec fn are_from_search(problems: [Problem], request: Request) -> Bool {
  problems.size > 0 and every problem in problems {
    match problem {
      :nested_word(_) | :nested_ban(_) | :too_long(_, _) => false
      :message_spells(word) => message_holds(request, word)
      else => true
    }
  }
}
