// The wordsearch command. Only this module reads or writes anything.
import cli
import io
import ./maker
import ./options { Options }
import ./picture
import ./printout
import ./puzzle { Request, keeps_the_rules }
import ./words { Word }

const byte_order_mark = "\u{feff}"

// A puzzle is only printed or drawn if it keeps the rules for the lists that were read.
claim before printout.text(puzzle, request) {
  last read_request returned asked and asked == request and keeps_the_rules(puzzle, request)
}

claim before picture.key(puzzle, request) {
  last read_request returned asked and asked == request and keeps_the_rules(puzzle, request)
}

claim before picture.sheet(grid, request) {
  last read_request returned asked
    and asked == request
    and last maker.make returned puzzle
    and puzzle.grid == grid
    and keeps_the_rules(puzzle, request)
}

// No file changes until every list has been read and a puzzle has been made.
claim before save(_, _) { read_request returned _ and maker.make returned _ }
claim never uses files except [files.read, save]

// Stops the command, with a line for each thing that the teacher has to put right.
data Refusal { exit_code: u8, reasons: List<Text> }

fn bad_input(reason: Str) -> Refusal { Refusal { exit_code: 2, reasons: [reason] } }

fn lost_output(error: io.Error) -> Refusal { Refusal { exit_code: 3, reasons: ["{error}"] } }

fn list_in_danger() -> Refusal { bad_input("--key or --sheet would overwrite a word list") }

// A file that saving a picture would replace.
data OldFile { path: Path, stat: io.Stat }

fn replaced_files(options: Options) -> List<OldFile> {
  paths = [options.key?.path(), options.sheet?.path()].filter_map(path => path)
  paths.filter_map(path => OldFile { path, stat: try io.stat(path) }) catch e {
    fail lost_output(e)
  }
}

fn OldFile.ends_with(self, contents: [u8]) -> Bool {
  if @stat.kind != :file or @stat.size < contents.size { return false }

  // No list can have come from a file that mustn't be read.
  file = io.open(@path) catch io.Error { reason: :denied, .. } { return false }
  file.read_exact(@stat.size - contents.size, contents.size) is some(tail) and tail == contents
}

fn refuse_to_replace(input: io.Stat?, replaced: [OldFile]) {
  if input is some(file) and replaced.any(output => output.stat.is_same_file(file)) {
    fail list_in_danger()
  }
}

// A pipe doesn't say which file it's fed from, and nor does input that a script has begun to read.
// So a list is also known by its text.
fn refuse_to_replace_text(contents: [u8], replaced: [OldFile]) {
  is_listed = replaced.any(output => output.ends_with(contents)) catch e { fail lost_output(e) }
  if is_listed { fail list_in_danger() }
}

fn read_input(path: Path?, replaced: [OldFile]) -> List<u8> {
  if path is some(named) {
    refuse_to_replace(io.stat(named), replaced)
    return io.reader(named).read_all()
  }

  redirected = io.open_stdin() else return io.read_stdin()
  refuse_to_replace(redirected.stat(), replaced)
  redirected.read_all()
}

fn read_list(
  path: Path?,
  replaced: [OldFile],
  parse: fn(Str) -> List<Word> fails words.NotWords,
) -> List<Word> {
  contents = read_input(path, replaced) catch io.Error(e) { fail bad_input("{e}") }
  text = contents.utf8() else fail bad_input("a list isn't plain text: save it as UTF-8")
  listed = parse(text.trim_prefix(byte_order_mark)) catch e {
    reasons = e.entries.map(entry => "\"{entry}\" isn't a word that can be spelled in letters")
    fail Refusal { exit_code: 2, reasons }
  }

  if not listed.is_empty() { refuse_to_replace_text(contents, replaced) }
  listed
}

fn read_request(options: Options) -> Request {
  replaced = replaced_files(options)
  listed = read_list(options.words?.path(), replaced, words.parse_spelling_list)
  if listed.is_empty() { fail bad_input("the spelling list has no words") }
  banned =
    options.banned.flat_map(file => read_list(file.path(), replaced, words.parse_banned_list))
  message = words.parse_message(options.message) catch _ {
    fail bad_input("the message has to be spelled in letters, with no digits")
  }

  Request { words: listed, directions: options.directions.allowed, banned, message }
}

fn save(path: Path, svg: Str) {
  io.save_or_print(path, add => add(svg)) catch e { fail lost_output(e) }
}

fn run(options: Options) {
  // Each picture only goes to its own option's path. That two paths aren't one file is only tested.
  claim before save(path, svg) {
    (path == options.sheet?.path() and any picture.sheet returned drawn { drawn == svg })
      or (path == options.key?.path() and any picture.key returned drawn { drawn == svg })
  }

  request = read_request(options)
  puzzle = maker.make(request, options.size?.shape, options.seed) catch e {
    fail Refusal { exit_code: 1, reasons: e.problems.map(problem => problem.text()) }
  }

  if options.sheet is some(file) { save(file.path(), picture.sheet(puzzle.grid, request)) }
  if options.key is some(file) {
    // Two names can only be compared once the file exists, so this comes after the sheet is saved.
    if options.sheet is some(sheet)
        and (io.is_same_file(sheet.path(), file.path()) catch e { fail lost_output(e) }) {
      fail bad_input("the key would overwrite the sheet, so it wasn't saved")
    }

    save(file.path(), picture.key(puzzle, request))
  }

  io.write_stdout(printout.text(puzzle, request)) catch e { fail lost_output(e) }
  io.print_error(printout.summary(puzzle, request))
}

fn main() -> u8 {
  options = cli.read<Options>("wordsearch") catch e { return cli.report(e) }
  run(options) catch refusal {
    for reason in refusal.reasons { io.print_error("wordsearch: {reason}") }
    return refusal.exit_code
  }

  0
}
