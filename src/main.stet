// The wordsearch command. Only this module reads or writes anything.
import cli
import io
import ./conflicts
import ./words { Word }

const byte_order_mark = "\u{feff}"

// Makes a word search from a spelling list.
data Options {
  words: cli.File?,        // the list, one word to a line or with commas (default: standard input)
  banned: List<cli.File>,  // a list of words that must not appear in any direction
}

Options is cli.Cli { words as "WORDS", banned as "-b --banned FILE" }

// Stops the command, with a line for each thing that the teacher has to put right.
data Refusal { exit_code: u8, reasons: List<Text> }

fn bad_input(reason: Str) -> Refusal { Refusal { exit_code: 2, reasons: [reason] } }

fn read_list(path: Path?, parse: fn(Str) -> List<Word> fails words.NotWords) -> List<Word> {
  contents = io.reader_or_stdin(path).read_all() catch e { fail bad_input("{e}") }
  text = contents.utf8() else fail bad_input("a list isn't plain text: save it as UTF-8")
  parse(text.trim_prefix(byte_order_mark)) catch e {
    reasons = e.entries.map(entry => "\"{entry}\" isn't a word that can be spelled in letters")
    fail Refusal { exit_code: 2, reasons }
  }
}

fn run(options: Options) {
  listed = read_list(options.words?.path(), words.parse_spelling_list)
  if listed.is_empty() { fail bad_input("the spelling list has no words") }
  banned = options.banned.flat_map(file => read_list(file.path(), words.parse_banned_list))
  reasons = conflicts.nested_words(listed).map(nesting => nesting.text())
    + conflicts.nested_bans(banned, listed).map(nesting => "the banned word {nesting.text()}")
  if not reasons.is_empty() { fail Refusal { exit_code: 1, reasons } }
  for word in listed { Console.print(word.spelling) }
}

fn main() -> u8 {
  options = cli.read<Options>("wordsearch") catch e { return cli.report(e) }
  run(options) catch refusal {
    for reason in refusal.reasons { io.print_error("wordsearch: {reason}") }
    return refusal.exit_code
  }

  0
}
