// The wordsearch command. Only this module reads or writes anything.
import cli
import file_changes
import file_details
import io
import ./maker
import ./options { Options }
import ./picture { Panel }
import ./printout
import ./puzzle { Request }
import ./splitter { all_keep_the_rules }
import ./words { Word, is_plain }

const byte_order_mark = "\u{feff}"
pub const split_hint = "try --split, which shares the words among several grids"
pub const reword_hint = "try rewording the message"

// Puzzles are only printed or drawn if they keep the rules for the lists that were read.
claim before printout.text(parts, request) {
  last read_request returned asked
    and asked == request
    and last splitter.make returned made
    and made == parts
    and all_keep_the_rules(parts, request)
}

claim before picture.key(parts, request) {
  last read_request returned asked
    and asked == request
    and last splitter.make returned made
    and made == parts
    and all_keep_the_rules(parts, request)
}

claim before picture.sheet(panels, request) {
  last read_request returned asked
    and asked == request
    and last splitter.make returned parts
    and panels.size == parts.size
    and (every i, part in parts {
      panels[i].grid == part.puzzle.grid and panels[i].positions == part.positions
    })
    and all_keep_the_rules(parts, request)
}

// No file changes until every list has been read and a puzzle has been made.
claim before save_all(_) { read_request returned _ and splitter.make returned _ }
claim never uses files except [files.read, save_all]

// Stops the command, with a line for each thing that the teacher has to put right.
data Refusal { exit_code: u8, reasons: List<Text> }

fn bad_input(reason: Str) -> Refusal { Refusal { exit_code: 2, reasons: [reason] } }

fn lost_output(error: io.Error) -> Refusal { Refusal { exit_code: 3, reasons: ["{error}"] } }

fn list_in_danger(path: Path) -> Refusal {
  bad_input("\"{path}\" may be a word list, so no picture is saved over it")
}

// A list can't be known by its name or its text, since it may be another week's, or have been
// changed in a pipe. So the only text that a picture may replace is another picture.
fn is_replaceable(path: Path) -> Bool {
  {
    stat = io.stat(path) else return true
    if stat.kind != :file or stat.size == 0 { return true }
    io.open(path).read_exact(0, picture.opening.size) is some(start)
      and start == picture.opening.bytes
  } catch e {
    fail lost_output(e)
  }
}

// This looks at both paths before anything is read, so that a slip in one doesn't change the other.
fn refuse_to_replace_lists(options: Options) {
  for path in [options.key?.path(), options.sheet?.path()].filter_map(path => path) {
    if not is_replaceable(path) { fail list_in_danger(path) }

    // An empty file is still a list if it's given as one.
    is_list = options.banned.any(file => io.is_same_file(file.path(), path)) catch e {
      fail bad_input("{e}")
    }

    if is_list { fail list_in_danger(path) }
  }
}

fn read_list(path: Path?, parse: fn(Str) -> List<Word> fails words.NotWords) -> List<Word> {
  contents = io.reader_or_stdin(path).read_all() catch e { fail bad_input("{e}") }
  text = contents.utf8() else fail bad_input("a list isn't plain text: save it as UTF-8")
  parse(text.trim_prefix(byte_order_mark)) catch e {
    reasons = e.entries.map(entry => "\"{entry}\" isn't a word that can be spelled in letters")
    fail Refusal { exit_code: 2, reasons }
  }
}

fn read_request(options: Options) -> Request {
  claim if succeeds { result.directions == options.directions.allowed }
  claim if succeeds { (result.accents is :dropped) == options.no_accents }

  // A ban that kept an accent would match nothing, and its word could read in the grid without it.
  claim if succeeds and options.no_accents {
    every word in result.banned { is_plain(word.letters) }
  }

  accents = options.accents()
  listed = read_list(options.words?.path(), text => words.parse_spelling_list(text, accents))
  if listed.is_empty() { fail bad_input("the spelling list has no words") }
  banned = options.banned.flat_map(
    file => read_list(file.path(), text => words.parse_banned_list(text, accents))
  )
  message = words.parse_message(options.message, accents) catch _ {
    fail bad_input("the message has to be spelled in letters, with no digits")
  }

  Request { words: listed, directions: options.directions.allowed, banned, message, accents }
}

// A picture to save, and what its file held beforehand, if there was one.
data Output { path: Path, svg: Text, earlier: List<u8>? }

fn Output.new(path: Path, svg: Str) -> Output {
  Output { path, svg, earlier: contents_of(path) catch e { fail lost_output(e) } }
}

fn contents_of(path: Path) -> List<u8>? {
  stat = try io.stat(path)
  if stat.kind != :file { return none }
  if stat.size == 0 { List<u8>() } else { io.read(path) }
}

// If either picture can't be saved, both files are left as they were.
fn save_all(outputs: [Output]) {
  require outputs.size <= 2
  claim before save(output) {
    any given in outputs { identical(given, output) }
  }

  claim before save_around(output, _) {
    any given in outputs { identical(given, output) }
  }

  claim before restore(output) {
    any given in outputs { identical(given, output) }
  }

  claim never uses files except [files.read, save, save_around, restore]

  {
    if outputs is [sheet, key] {
      if save_around(sheet, key) or save_around(key, sheet) { return }
      refuse_one_file(sheet.path, key.path)
    }

    for output in outputs { save(output) }
  } catch refusal {
    // Even a draft that's been written in full can fail to take its file's place.
    var reasons = refusal.reasons
    for output in outputs {
      restore(output) catch e { reasons.push("the sheet and the key may not match now: {e}") }
    }

    fail Refusal { exit_code: refusal.exit_code, reasons }
  }
}

fn refuse_one_file(a: Path, b: Path) {
  if (are_one_file(a, b) catch e { fail lost_output(e) }) {
    fail bad_input("the key would overwrite the sheet, so neither was saved")
  }
}

fn are_one_file(a: Path, b: Path) -> Bool {
  if io.exists(a) or io.exists(b) { return io.is_same_file(a, b) }
  io.is_within(a, b) and io.is_within(b, a)
}

fn save(output: Output) {
  claim before io.save_or_print(out, _) {
    out == output.path and last is_replaceable(output.path) returned true
  }

  claim never uses files except [files.read, io.save_or_print]

  // A list may have been put here since the command began, as by `tee`.
  if not is_replaceable(output.path) { fail list_in_danger(output.path) }
  io.save_or_print(output.path, add => add(output.svg)) catch e { fail lost_output(e) }
}

// Writes a draft of `outer`, saves `inner`, and only then puts the draft in place. Returns false,
// and saves neither, if `outer` goes to a pipe or a device, which can't have a draft.
fn save_around(outer: Output, inner: Output) -> Bool {
  claim before file_changes.save_by_writer(path, _, _) {
    path == outer.path and last is_replaceable(outer.path) returned true
  }

  claim before file_changes.Writer.add(_, bytes) { bytes == outer.svg.bytes }
  claim never uses files except [
    files.read,
    file_changes.save_by_writer,
    file_changes.Writer.add,
    file_changes.Writer.sync,
    save,
  ]

  if not is_replaceable(outer.path) { fail list_in_danger(outer.path) }
  var has_draft = false
  {
    // A link to one of the standard streams is denied here.
    _ = file_details.resolve_link(outer.path) catch io.Error { reason: :denied, .. } {
      return false
    }

    file_changes.save_by_writer(outer.path, draft => {
      has_draft = true
      draft.add(outer.svg)
      draft.sync()
      refuse_one_file(outer.path, inner.path)
      save(inner)

      // Some names are only seen to be one file once it exists. And a list may have been put here
      // during a wait for a pipe.
      refuse_one_file(outer.path, inner.path)
      if not is_replaceable(outer.path) { fail list_in_danger(outer.path) }
    })
  } catch io.Error(e) {
    if has_draft or e.reason is not :invalid | :not_file { fail lost_output(e) }
  }

  has_draft
}

// Undoes a save, if it was made. A file that holds anything but this picture is left alone.
fn restore(output: Output) {
  claim before io.save(path, bytes, _) {
    path == output.path and bytes == output.earlier and last was_saved(output) returned true
  }

  claim before io.remove(path, _) {
    output.earlier is none
      and last was_saved(output) returned true
      and last file_details.resolve_link(output.path) returned target
      and target == path
  }

  claim never uses files except [files.read, io.save, io.remove]

  if not was_saved(output) { return }
  match output.earlier {
    some(bytes) => io.save(output.path, bytes)
    none => io.remove(file_details.resolve_link(output.path))
  }
}

fn was_saved(output: Output) -> Bool {
  now = contents_of(output.path) else return false
  now == output.svg.bytes and now != output.earlier
}

fn run(options: Options) {
  // Each picture only goes to its own option's path. That two paths aren't one file is only tested.
  claim before save_all(outputs) {
    every output in outputs {
      (output.path == options.sheet?.path()
          and any picture.sheet returned drawn { drawn == output.svg })
        or (output.path == options.key?.path()
          and any picture.key returned drawn { drawn == output.svg })
    }
  }

  // The puzzles are only made once, so the key is the key to the sheet and to what's printed.
  claim splitter.make.calls.size <= 1

  // The maker is held to the size, directions, accents and splitting that the teacher chose.
  claim before splitter.make(asked, shape, _, may_split, _) {
    shape == options.size?.shape
      and asked.directions == options.directions.allowed
      and (asked.accents is :dropped) == options.no_accents
      and may_split == options.split
  }

  claim before maker.make(asked, shape, _, _) {
    shape == options.size?.shape and asked.directions == options.directions.allowed
  }

  refuse_to_replace_lists(options)
  request = read_request(options)
  parts = splitter.make(request, options.size?.shape, options.seed, options.split) catch e {
    // Each is only said once.
    var reasons = Set.of(e.problems.map(problem => problem.text())).keys()
    if e.problems.any(problem => problem.is_message_clash()) { reasons.push(reword_hint) }
    if not options.split
        and e.problems.any(problem => problem is :nested_word(_) | :crowded_out(_, _)) {
      reasons.push(split_hint)
    }

    fail Refusal { exit_code: 1, reasons }
  }

  var outputs = List<Output>()
  if options.sheet is some(file) {
    outputs.push(Output(file.path(), picture.sheet(parts.map(part => Panel.of(part)), request)))
  }

  if options.key is some(file) {
    outputs.push(Output(file.path(), picture.key(parts, request)))
  }

  save_all(outputs)

  io.write_stdout(printout.text(parts, request)) catch e { fail lost_output(e) }
  for part in parts {
    io.print_error(printout.summary(part.puzzle, request.only(part.positions)))
  }
}

fn main() -> u8 {
  options = cli.read<Options>("wordsearch") catch e { return cli.report(e) }
  run(options) catch refusal {
    for reason in refusal.reasons { io.print_error("wordsearch: {reason}") }
    return refusal.exit_code
  }

  0
}
