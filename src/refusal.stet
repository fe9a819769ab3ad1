// Why the command stops without a puzzle, and what it then says.
import io
import ./problems { Problem }

pub const split_hint = "try --split, which shares the words among several grids"
const reword_hint = "try rewording the message"

// Stops the command, with a line for each thing that the teacher has to put right.
pub data Refusal { exit_code: u8, reasons: List<Text> }

pub fn bad_input(reason: Str) -> Refusal { Refusal { exit_code: 2, reasons: [reason] } }

pub fn lost_output(error: io.Error) -> Refusal { Refusal { exit_code: 3, reasons: ["{error}"] } }

// The search passes on every problem that it met, repeats and all. What's said is decided here.
pub fn no_puzzle(problems: [Problem], may_split: Bool) -> Refusal {
  var reasons = reasons_to_give(problems)
  if problems.any(problem => problem.is_message_clash()) { reasons.push(reword_hint) }
  if not may_split and problems.any(problem => problem is :nested_word(_) | :crowded_out(_, _)) {
    reasons.push(split_hint)
  }

  Refusal { exit_code: 1, reasons }
}

// Each is only said once.
pub fn reasons_to_give(problems: [Problem]) -> List<Text> {
  Set.of(worth_telling(problems).map(problem => problem.text())).keys()
}

// Leaves out a problem with the message if another says it better.
fn worth_telling(problems: [Problem]) -> List<Problem> {
  claim result.is_empty() == problems.is_empty()
  claim every problem in result { problems.has(problem) }
  claim every problem in problems {
    problem is :message_too_long(_, _) | :message_unplaced or result.has(problem)
  }

  names_a_word = problems.any(problem => problem is :message_spells(_))
  var told = List<Problem>()
  for i, problem in problems {
    invariant i == 0 or names_a_word or not told.is_empty()

    // Words are tried alone from the longest down, so the first shortfall is the greatest.
    if problem is :message_too_long(_, _) and i > 0 { continue }
    if problem is :message_unplaced and names_a_word { continue }
    told.push(problem)
  }

  told
}
