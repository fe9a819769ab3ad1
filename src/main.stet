// The wordsearch command. It reads the lists and prints, and only saving.stet changes any file.
import cli
import io
import ./maker
import ./options { Options }
import ./picture { Panel }
import ./printout
import ./puzzle { Request }
import ./refusal { Refusal, bad_input, lost_output, no_puzzle }
import ./saving { Output }
import ./splitter { all_keep_the_rules }
import ./words { Word, is_plain }

const byte_order_mark = "\u{feff}"

// Puzzles are only printed or drawn if they keep the rules for the lists that were read.
claim before printout.text(parts, request) {
  last read_request returned asked
    and asked == request
    and last splitter.make returned made
    and made == parts
    and all_keep_the_rules(parts, request)
}

claim before picture.key(parts, request) {
  last read_request returned asked
    and asked == request
    and last splitter.make returned made
    and made == parts
    and all_keep_the_rules(parts, request)
}

claim before picture.sheet(panels, request) {
  last read_request returned asked
    and asked == request
    and last splitter.make returned parts
    and panels.size == parts.size
    and (every i, part in parts {
      panels[i].grid == part.puzzle.grid and panels[i].positions == part.positions
    })
    and all_keep_the_rules(parts, request)
}

// No file changes until every list has been read and a puzzle has been made.
claim before saving.save_pictures(_, _) { read_request returned _ and splitter.make returned _ }
claim never uses files except [files.read, saving.save_pictures]

fn read_list(path: Path?, parse: fn(Str) -> List<Word> fails words.NotWords) -> List<Word> {
  contents = io.reader_or_stdin(path).read_all() catch e { fail bad_input("{e}") }
  text = contents.utf8() else fail bad_input("a list isn't plain text: save it as UTF-8")
  parse(text.trim_prefix(byte_order_mark)) catch e {
    reasons = e.entries.map(entry => "\"{entry}\" isn't a word that can be spelled in letters")
    fail Refusal { exit_code: 2, reasons }
  }
}

fn read_request(options: Options) -> Request {
  claim if succeeds { result.directions == options.directions.allowed }
  claim if succeeds { (result.accents is :dropped) == options.no_accents }

  // A ban that kept an accent would match nothing, and its word could read in the grid without it.
  claim if succeeds and options.no_accents {
    every word in result.banned { is_plain(word.letters) }
  }

  accents = options.accents()
  listed = read_list(options.words?.path(), text => words.parse_spelling_list(text, accents))
  if listed.is_empty() { fail bad_input("the spelling list has no words") }
  banned = options.banned.flat_map(
    file => read_list(file.path(), text => words.parse_banned_list(text, accents))
  )
  message = words.parse_message(options.message, accents) catch _ {
    fail bad_input("the message has to be spelled in letters, with no digits")
  }

  Request { words: listed, directions: options.directions.allowed, banned, message, accents }
}

fn run(options: Options) {
  // Each picture only goes to its own option's path. That two paths aren't one file is only tested.
  claim before saving.save_pictures(sheet, _) {
    if sheet is some(output) {
      output.path == options.sheet?.path()
        and any picture.sheet returned drawn { drawn == output.svg }
    }
  }

  claim before saving.save_pictures(_, key) {
    if key is some(output) {
      output.path == options.key?.path() and any picture.key returned drawn { drawn == output.svg }
    }
  }

  // The puzzles are only made once, so the key is the key to the sheet and to what's printed.
  claim splitter.make.calls.size <= 1

  // The maker is held to the size, directions, accents and splitting that the teacher chose.
  claim before splitter.make(asked, shape, _, may_split, _) {
    shape == options.size?.shape
      and asked.directions == options.directions.allowed
      and (asked.accents is :dropped) == options.no_accents
      and may_split == options.split
  }

  claim before maker.make(asked, shape, _, _) {
    shape == options.size?.shape and asked.directions == options.directions.allowed
  }

  saving.refuse_to_replace_lists(options)
  request = read_request(options)
  parts = splitter.make(request, options.size?.shape, options.seed, options.split) catch e {
    fail no_puzzle(e.problems, options.split)
  }

  var sheet: Output? = none, key: Output? = none
  if options.sheet is some(file) {
    sheet = Output(file.path(), picture.sheet(parts.map(part => Panel.of(part)), request))
  }

  if options.key is some(file) { key = Output(file.path(), picture.key(parts, request)) }
  saving.save_pictures(sheet, key)

  io.write_stdout(printout.text(parts, request)) catch e { fail lost_output(e) }
  for part in parts {
    io.print_error(printout.summary(part.puzzle, request.only(part.positions)))
  }
}

fn main() -> u8 {
  options = cli.read<Options>("wordsearch") catch e { return cli.report(e) }
  run(options) catch refusal {
    for reason in refusal.reasons { io.print_error("wordsearch: {reason}") }
    return refusal.exit_code
  }

  0
}
