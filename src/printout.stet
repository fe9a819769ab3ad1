// The puzzle as plain text, for a terminal or for pasting into a document.
import unicode
import ./grid { Direction }
import ./puzzle { Part, Puzzle, Request }
import ./words { Word, glyphs, has_letter }

pub const message_hint = "From the top left, the first leftover letters spell a message:"
const min_line_width = 60

pub fn text(parts: [Part], request: Request) -> Text {
  var texts = List<Text>()
  for i, part in parts {
    if parts.size > 1 { texts.push("{label(i, parts.size)}\n") }
    texts.push(puzzle_text(part.puzzle, request.only(part.positions)))
  }

  texts.join("\n")
}

pub fn label(index: Int, count: Int) -> Text { "Puzzle {index + 1} of {count}" }

fn puzzle_text(puzzle: Puzzle, request: Request) -> Text {
  width = puzzle.grid.shape.width
  var lines = List<Text>()
  for row in puzzle.grid.letters.chunks(width) {
    lines.push(row.map(letter => "{letter}").join(" "))
  }

  lines.push("")
  lines += in_columns(request.words.map(word => word.spelling), max(2 * width, min_line_width))
  lines += ["", directions_hint(request.directions)]
  if request.message is some(message) { lines += [message_hint, masked(message)] }
  lines.join("\n") + "\n"
}

pub fn directions_hint(directions: [Direction]) -> Text {
  if Direction.all.all(direction => directions.has(direction)) {
    return "Words run in any direction."
  }

  var labels = directions.map(direction => direction.label())
  last = labels.pop() else panic("a puzzle has a direction")
  if labels.is_empty() { "Words run {last}." } else { "Words run {labels.join(", ")} or {last}." }
}

// The blanks tell a pupil where the message ends and the decoys begin.
pub fn masked(message: Word) -> Text {
  glyphs(message.spelling).map(glyph => if has_letter(glyph) { "_" } else { glyph }).join(" ")
}

// For the teacher, who may want to try other seeds.
pub fn summary(puzzle: Puzzle, request: Request) -> Text {
  words = request.words.size.with_noun("word", "words")
  crossings = puzzle.crossings(request).with_noun("crossing", "crossings")
  "{words} with {crossings}, {puzzle.grid.shape.text()}"
}

fn in_columns(entries: [Text], line_width: Int) -> List<Text> {
  column_width = (entries.map(entry => unicode.display_width(entry)).max() else 0) + 2
  entries.chunks(max(1, line_width / column_width))
    .map(row => Text(row.map(entry => unicode.pad_end(entry, column_width)).join("").trim_end()))
}
