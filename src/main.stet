// The wordsearch command. Only this module reads or writes anything.
import cli
import io
import ./maker
import ./options { Options }
import ./picture
import ./printout
import ./puzzle { Request }
import ./words { Word }

const byte_order_mark = "\u{feff}"

// Stops the command, with a line for each thing that the teacher has to put right.
data Refusal { exit_code: u8, reasons: List<Text> }

fn bad_input(reason: Str) -> Refusal { Refusal { exit_code: 2, reasons: [reason] } }

fn lost_output(error: io.Error) -> Refusal { Refusal { exit_code: 3, reasons: ["{error}"] } }

fn read_list(path: Path?, parse: fn(Str) -> List<Word> fails words.NotWords) -> List<Word> {
  contents = io.reader_or_stdin(path).read_all() catch e { fail bad_input("{e}") }
  text = contents.utf8() else fail bad_input("a list isn't plain text: save it as UTF-8")
  parse(text.trim_prefix(byte_order_mark)) catch e {
    reasons = e.entries.map(entry => "\"{entry}\" isn't a word that can be spelled in letters")
    fail Refusal { exit_code: 2, reasons }
  }
}

fn read_request(options: Options) -> Request {
  listed = read_list(options.words?.path(), words.parse_spelling_list)
  if listed.is_empty() { fail bad_input("the spelling list has no words") }
  banned = options.banned.flat_map(file => read_list(file.path(), words.parse_banned_list))
  message = words.parse_message(options.message) catch _ {
    fail bad_input("the message has to be spelled in letters, with no digits")
  }

  Request { words: listed, directions: options.directions.allowed, banned, message }
}

fn save(path: Path, svg: Str) {
  io.save_or_print(path, add => add(svg)) catch e { fail lost_output(e) }
}

fn run(options: Options) {
  request = read_request(options)
  puzzle = maker.make(request, options.size?.shape, options.seed) catch e {
    fail Refusal { exit_code: 1, reasons: e.problems.map(problem => problem.text()) }
  }

  if options.sheet is some(file) { save(file.path(), picture.sheet(puzzle.grid, request)) }
  if options.key is some(file) { save(file.path(), picture.key(puzzle, request)) }
  io.write_stdout(printout.text(puzzle, request)) catch e { fail lost_output(e) }
  io.print_error(printout.summary(puzzle, request))
}

fn main() -> u8 {
  options = cli.read<Options>("wordsearch") catch e { return cli.report(e) }
  run(options) catch refusal {
    for reason in refusal.reasons { io.print_error("wordsearch: {reason}") }
    return refusal.exit_code
  }

  0
}
