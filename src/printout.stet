// The puzzle as plain text, for a terminal or for pasting into a document.
import unicode
import ./puzzle { Puzzle, Request }

const min_line_width = 60

pub fn text(puzzle: Puzzle, request: Request) -> Text {
  width = puzzle.grid.shape.width
  var lines = List<Text>()
  for row in puzzle.grid.letters.chunks(width) {
    lines.push(row.map(letter => "{letter}").join(" "))
  }

  lines.push("")
  lines += in_columns(request.words.map(word => word.spelling), max(2 * width, min_line_width))
  lines.join("\n") + "\n"
}

// For the teacher, who may want to try other seeds.
pub fn summary(puzzle: Puzzle, request: Request) -> Text {
  words = request.words.size.with_noun("word", "words")
  crossings = puzzle.crossings(request).with_noun("crossing", "crossings")
  "{words} with {crossings}, {puzzle.grid.shape.text()}"
}

fn in_columns(entries: [Text], line_width: Int) -> List<Text> {
  column_width = (entries.map(entry => unicode.display_width(entry)).max() else 0) + 2
  entries.chunks(max(1, line_width / column_width))
    .map(row => Text(row.map(entry => unicode.pad_end(entry, column_width)).join("").trim_end()))
}
