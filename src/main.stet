// The wordsearch command. Only this module reads or writes anything.
import cli
import io
import ./maker
import ./options { Options }
import ./picture { Panel }
import ./printout
import ./puzzle { Request }
import ./splitter { all_keep_the_rules }
import ./words { Word, is_plain }

const byte_order_mark = "\u{feff}"
const split_hint = "try --split, which shares the words among several grids"

// Puzzles are only printed or drawn if they keep the rules for the lists that were read.
claim before printout.text(parts, request) {
  last read_request returned asked
    and asked == request
    and last splitter.make returned made
    and made == parts
    and all_keep_the_rules(parts, request)
}

claim before picture.key(parts, request) {
  last read_request returned asked
    and asked == request
    and last splitter.make returned made
    and made == parts
    and all_keep_the_rules(parts, request)
}

claim before picture.sheet(panels, request) {
  last read_request returned asked
    and asked == request
    and last splitter.make returned parts
    and panels.size == parts.size
    and (every i, part in parts {
      panels[i].grid == part.puzzle.grid and panels[i].positions == part.positions
    })
    and all_keep_the_rules(parts, request)
}

// No file changes until every list has been read and a puzzle has been made.
claim before save(_, _) { read_request returned _ and splitter.make returned _ }
claim never uses files except [files.read, save]

// Stops the command, with a line for each thing that the teacher has to put right.
data Refusal { exit_code: u8, reasons: List<Text> }

fn bad_input(reason: Str) -> Refusal { Refusal { exit_code: 2, reasons: [reason] } }

fn lost_output(error: io.Error) -> Refusal { Refusal { exit_code: 3, reasons: ["{error}"] } }

fn list_in_danger(path: Path) -> Refusal {
  bad_input("\"{path}\" may be a word list, so no picture is saved over it")
}

// A list can't be known by its name or its text, since it may be another week's, or have been
// changed in a pipe. So the only text that a picture may replace is another picture.
fn is_replaceable(path: Path) -> Bool {
  {
    stat = io.stat(path) else return true
    if stat.kind != :file or stat.size == 0 { return true }
    io.open(path).read_exact(0, picture.opening.size) is some(start)
      and start == picture.opening.bytes
  } catch e {
    fail lost_output(e)
  }
}

// This looks at both paths before anything is read, so that a slip in one doesn't change the other.
fn refuse_to_replace_lists(options: Options) {
  for path in [options.key?.path(), options.sheet?.path()].filter_map(path => path) {
    if not is_replaceable(path) { fail list_in_danger(path) }

    // An empty file is still a list if it's given as one.
    is_list = options.banned.any(file => io.is_same_file(file.path(), path)) catch e {
      fail bad_input("{e}")
    }

    if is_list { fail list_in_danger(path) }
  }
}

fn read_list(path: Path?, parse: fn(Str) -> List<Word> fails words.NotWords) -> List<Word> {
  contents = io.reader_or_stdin(path).read_all() catch e { fail bad_input("{e}") }
  text = contents.utf8() else fail bad_input("a list isn't plain text: save it as UTF-8")
  parse(text.trim_prefix(byte_order_mark)) catch e {
    reasons = e.entries.map(entry => "\"{entry}\" isn't a word that can be spelled in letters")
    fail Refusal { exit_code: 2, reasons }
  }
}

fn read_request(options: Options) -> Request {
  claim if succeeds { result.directions == options.directions.allowed }
  claim if succeeds { (result.accents is :dropped) == options.no_accents }

  // A ban that kept an accent would match nothing, and its word could read in the grid without it.
  claim if succeeds and options.no_accents {
    every word in result.banned { is_plain(word.letters) }
  }

  accents = options.accents()
  listed = read_list(options.words?.path(), text => words.parse_spelling_list(text, accents))
  if listed.is_empty() { fail bad_input("the spelling list has no words") }
  banned = options.banned.flat_map(
    file => read_list(file.path(), text => words.parse_banned_list(text, accents))
  )
  message = words.parse_message(options.message, accents) catch _ {
    fail bad_input("the message has to be spelled in letters, with no digits")
  }

  Request { words: listed, directions: options.directions.allowed, banned, message, accents }
}

fn save(path: Path, svg: Str) {
  claim before io.save_or_print(out, _) { out == path and last is_replaceable(path) returned true }
  claim never uses files except [files.read, io.save_or_print]

  // A list may have been put here since the command began, as by `tee`.
  if not is_replaceable(path) { fail list_in_danger(path) }
  io.save_or_print(path, add => add(svg)) catch e { fail lost_output(e) }
}

fn run(options: Options) {
  // Each picture only goes to its own option's path. That two paths aren't one file is only tested.
  claim before save(path, svg) {
    (path == options.sheet?.path() and any picture.sheet returned drawn { drawn == svg })
      or (path == options.key?.path() and any picture.key returned drawn { drawn == svg })
  }

  // The puzzles are only made once, so the key is the key to the sheet and to what's printed.
  claim splitter.make.calls.size <= 1

  // The maker is held to the size, directions, accents and splitting that the teacher chose.
  claim before splitter.make(asked, shape, _, may_split, _) {
    shape == options.size?.shape
      and asked.directions == options.directions.allowed
      and (asked.accents is :dropped) == options.no_accents
      and may_split == options.split
  }

  claim before maker.make(asked, shape, _, _) {
    shape == options.size?.shape and asked.directions == options.directions.allowed
  }

  refuse_to_replace_lists(options)
  request = read_request(options)
  parts = splitter.make(request, options.size?.shape, options.seed, options.split) catch e {
    // Each is only said once.
    var reasons = Set.of(e.problems.map(problem => problem.text())).keys()
    if not options.split
        and e.problems.any(problem => problem is :nested_word(_) | :crowded_out(_, _)) {
      reasons.push(split_hint)
    }

    fail Refusal { exit_code: 1, reasons }
  }

  if options.sheet is some(file) {
    save(file.path(), picture.sheet(parts.map(part => Panel.of(part)), request))
  }

  if options.key is some(file) {
    // Two names can only be compared once the file exists, so this comes after the sheet is saved.
    if options.sheet is some(sheet)
        and (io.is_same_file(sheet.path(), file.path()) catch e { fail lost_output(e) }) {
      fail bad_input("the key would overwrite the sheet, so it wasn't saved")
    }

    save(file.path(), picture.key(parts, request))
  }

  io.write_stdout(printout.text(parts, request)) catch e { fail lost_output(e) }
  for part in parts {
    io.print_error(printout.summary(part.puzzle, request.only(part.positions)))
  }
}

fn main() -> u8 {
  options = cli.read<Options>("wordsearch") catch e { return cli.report(e) }
  run(options) catch refusal {
    for reason in refusal.reasons { io.print_error("wordsearch: {reason}") }
    return refusal.exit_code
  }

  0
}
