// Why the command stops without a puzzle, and what it then says.
import io

pub const split_hint = "try --split, which shares the words among several grids"
pub const reword_hint = "try rewording the message"

// Stops the command, with a line for each thing that the teacher has to put right.
pub data Refusal { exit_code: u8, reasons: List<Text> }

pub fn bad_input(reason: Str) -> Refusal { Refusal { exit_code: 2, reasons: [reason] } }

pub fn lost_output(error: io.Error) -> Refusal { Refusal { exit_code: 3, reasons: ["{error}"] } }
