// Draws the pupils' sheet and the teacher's key as SVG. A picture has no size of its own, so a
// browser scales it to the window or the paper.
import markup
import unicode
import ./grid { Grid, Spot, Square }
import ./printout
import ./puzzle { Puzzle, Request }
import ./words { Word }

// Every picture begins with this.
pub const opening = "<svg "

const square_size = 40
const margin = 48
const min_content_width = 600
const grid_top = 124
const line_height = 28
const word_letter_width = 14  // This is generous, since the reader's font isn't known.
const message_letter_width = 22
const loop_radius = 14  // Loops on neighboring diagonals just miss each other.

const colors: List<Text> = [
  "#d1372f", "#1f6fc4", "#23883e", "#8a46b8", "#dd7300", "#0b8f96", "#cc3d8f", "#7d5a2b",
]

// A page is drawn from the top down, and `bottom` is how far it has got.
type Page { content_width: Int, grid_left: Int, bottom: Int, parts: List<Html> = [] }

// The sheet isn't given the answers, so nothing in its file can give them away.
pub fn sheet(grid: Grid, request: Request) -> Text {
  var page = Page(grid, request)
  page.add_heading("Word Search", "Name ______________________", request)
  page.add_grid(grid)
  page.add_word_list(request.words, is_colored: false)
  if request.message is some(message) { page.add_message(message, is_masked: true) }
  page.svg()
}

pub fn key(puzzle: Puzzle, request: Request) -> Text {
  var page = Page(puzzle.grid, request)
  page.add_heading("Word Search Key", printout.summary(puzzle, request), request)
  for square in puzzle.message_squares(request) { page.add_highlight(square) }
  for i, answer in puzzle.answers { page.add_loop(request.words[i], answer, color_of(i)) }
  page.add_grid(puzzle.grid)
  page.add_word_list(request.words, is_colored: true)
  if request.message is some(message) { page.add_message(message, is_masked: false) }
  page.svg()
}

fn color_of(word: Int) -> Str { colors[word % colors.size] }

fn column_width(words: [Word]) -> Int {
  var letters = 0
  for word in words { letters = max(letters, unicode.display_width(word.spelling)) }
  (letters + 1) * word_letter_width
}

fn Page.new(grid: Grid, request: Request) -> Page {
  grid_width = grid.shape.width * square_size
  content_width = max(min_content_width, max(grid_width, column_width(request.words)))
  Page { content_width, grid_left: margin + (content_width - grid_width) / 2, bottom: grid_top }
}

fn Page.center(self, square: Square) -> (Int, Int) {
  (
    @grid_left + square.x * square_size + square_size / 2,
    grid_top + square.y * square_size + square_size / 2,
  )
}

fn Page.add_heading(edit self, title: Str, aside: Str, request: Request) {
  hint = printout.directions_hint(request.directions)
  @parts.push("""
    <text x="{margin}" y="68" font-size="32" font-weight="bold">{title}</text>
    <text x="{margin + @content_width}" y="68" font-size="15" text-anchor="end">{aside}</text>
    <text x="{margin}" y="98" font-size="15">{hint}</text>
    """)
}

fn Page.add_grid(edit self, grid: Grid) {
  var letters = List<Html>()
  for index, letter in grid.letters {
    (x, y) = @center(grid.shape.square(index))
    letters.push("<text x=\"{x}\" y=\"{y + 8}\">{Text.from_chars([letter])}</text>\n")
  }

  width = grid.shape.width * square_size
  height = grid.shape.height * square_size
  @parts.push("""
    <rect x="{@grid_left - 6}" y="{grid_top - 6}" width="{width + 12}" height="{height + 12}" rx="10" fill="none" stroke="#222" stroke-width="2"/>
    <g id="letters" font-size="22" text-anchor="middle">
    {letters}</g>
    """)
  @bottom += height + 16
}

// A loop is a rectangle with round ends, turned about the word's first letter.
fn Page.add_loop(edit self, word: Word, answer: Spot, color: Str) {
  (x, y) = @center(answer.start)
  dx = F64(answer.direction.dx)
  dy = F64(answer.direction.dy)
  angle = dy.atan2(dx).to_degrees().to_fixed(0)
  length = dx.hypot(dy) * F64((word.letters.size - 1) * square_size) + F64(2 * loop_radius)
  @parts.push("""
    <rect class="answer" transform="translate({x} {y}) rotate({angle})" x="{-loop_radius}" y="{-loop_radius}" width="{length.to_fixed(1)}" height="{2 * loop_radius}" rx="{loop_radius}" fill="{color}" fill-opacity="0.13" stroke="{color}" stroke-width="2"><title>{word.spelling}</title></rect>
    """)
}

fn Page.add_highlight(edit self, square: Square) {
  (x, y) = @center(square)
  @parts.push("""
    <rect class="message" x="{x - 14}" y="{y - 14}" width="28" height="28" rx="3" fill="#ffe680"/>
    """)
}

fn Page.add_word_list(edit self, words: [Word], is_colored: Bool) {
  columns = @content_width / column_width(words)
  rows = words.size.ceil_div(columns)
  for i, word in words {
    x = margin + i / rows * (@content_width / columns)
    y = @bottom + (i % rows + 1) * line_height
    color = if is_colored { color_of(i) } else { "#222" }
    @parts.push("""
      <text x="{x}" y="{y}" font-size="17" fill="{color}">{word.spelling}</text>
      """)
  }

  @bottom += rows * line_height
}

fn Page.add_message(edit self, message: Word, is_masked: Bool) {
  @bottom += line_height + 16
  @parts.push("""
    <text x="{margin}" y="{@bottom}" font-size="15">{printout.message_hint}</text>
    """)
  for line in wrapped(message.spelling, @content_width / message_letter_width) {
    @bottom += line_height + 8
    for column, c in line {
      left = margin + column * message_letter_width
      is_letter = unicode.is_letter(c)
      if is_letter {
        @parts.push("""
          <rect x="{left + 2}" y="{@bottom + 4}" width="{message_letter_width - 4}" height="1"/>
          """)
      }

      if c == ' ' or (is_letter and is_masked) { continue }
      @parts.push("""
        <text x="{left + message_letter_width / 2}" y="{@bottom}" font-size="19" text-anchor="middle">{Text.from_chars([c])}</text>
        """)
    }
  }
}

// Breaks lines at spaces, and inside a word only if it's longer than a line.
fn wrapped(text: Str, columns: Int) -> List<List<Char>> {
  var lines = List<List<Char>>()
  for word in text.words() {
    for piece in word.char_list().chunks(columns) {
      if edit lines.last() is some(line) and line.size + 1 + piece.size <= columns {
        line.push(' ')
        line.extend(piece)
      } else {
        lines.push(piece)
      }
    }
  }

  lines
}

fn Page.svg(self) -> Text {
  width = @content_width + 2 * margin
  height = @bottom + margin
  lines: List<Html> = @parts.map(part => "{part}\n")
  document: Html = """
    <svg xmlns="http://www.w3.org/2000/svg" viewBox="0 0 {width} {height}" font-family="Helvetica, Arial, sans-serif" fill="#222">
    <rect width="{width}" height="{height}" fill="#fff"/>
    {lines}</svg>

    """
  document.xml()
}
