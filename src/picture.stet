// Draws the pupils' sheet and the teacher's key as SVG. A picture has no size of its own, so a
// browser scales it to the window or the paper.
import markup
import unicode
import ./grid { Grid, Spot, Square }
import ./printout
import ./puzzle { Part, Request }
import ./words { Word, glyphs, has_letter }

// Every picture begins with this.
pub const opening = "<svg "

const square_size = 40
const margin = 48
const min_content_width = 600
const min_panel_width = 180  // This leaves room for the panel's number.
const panel_gap = 48
const heading_height = 124
const label_height = 36
const line_height = 28
const word_letter_width = 14  // This is generous, since the reader's font isn't known.
const hint_letter_width = 9
const hint_line_height = 20
const message_letter_width = 22
const loop_radius = 14  // Loops on neighboring diagonals just miss each other.
const a4_width = 210
const a4_height = 297

const colors: List<Text> = [
  "#d1372f", "#1f6fc4", "#23883e", "#8a46b8", "#dd7300", "#0b8f96", "#cc3d8f", "#7d5a2b",
]

// A grid without its answers, and where its words stand in the list.
pub data Panel { positions: List<Size>, grid: Grid }

pub fn Panel.of(part: Part) -> Panel { Panel { positions: part.positions, grid: part.puzzle.grid } }

// The panels stand in rows, with this many to a row.
data Layout { panel_count: Size, columns: Int, panel_width: Int }

// A page is drawn a panel at a time, each from the top down. `bottom` is how far the present panel
// has got, and `earlier_bottom` is the furthest that any before it got.
type Page {
  layout: Layout,
  left: Int = margin,
  grid_left: Int = margin,
  grid_top: Int = heading_height,
  bottom: Int = heading_height,
  earlier_bottom: Int = 0,
  elements: List<Html> = [],
}

// The sheet isn't given the answers, so nothing in its file can give them away.
pub fn sheet(panels: [Panel], request: Request) -> Text {
  var page = Page { layout: best_layout(panels, request) }
  page.add_heading("Word Search", "Name ______________________", request)
  for i, panel in panels {
    page.start_panel(i, panel.grid)
    page.add_grid(i, panel.grid)
    page.add_lists(request, panel.positions, is_key: false)
  }

  page.svg()
}

pub fn key(parts: [Part], request: Request) -> Text {
  var page = Page { layout: best_layout(parts.map(part => Panel.of(part)), request) }
  aside = match parts {
    [part] => printout.summary(part.puzzle, request.only(part.positions))
    else => "{request.words.size} words in {parts.size} puzzles"
  }

  page.add_heading("Word Search Key", aside, request)
  for i, part in parts {
    own = request.only(part.positions)
    page.start_panel(i, part.puzzle.grid)
    for square in part.puzzle.message_squares(own) { page.add_highlight(square) }
    for j, answer in part.puzzle.answers { page.add_loop(own.words[j], answer, color_of(j)) }
    page.add_grid(i, part.puzzle.grid)
    page.add_lists(request, part.positions, is_key: true)
  }

  page.svg()
}

// Returns the layout whose letters print largest on upright A4, and of those, the one with the
// fewest columns.
fn best_layout(panels: [Panel], request: Request) -> Layout {
  narrowest = narrowest_panel(panels, request)
  var best = Layout.narrowest(panels.size, 1, narrowest)
  if panels.size == 1 { return best }

  var least_paper = paper_width(best, panels, request)
  for columns in 1..=panels.size {
    // Wider panels make the page shorter, since their words and messages take fewer lines.
    var layout = Layout.narrowest(panels.size, columns, narrowest)
    while layout.page_width() < least_paper {
      paper = paper_width(layout, panels, request)
      if paper < least_paper { (best, least_paper) = (layout, paper) }
      layout.panel_width += layout.panel_width.ceil_div(20)
    }
  }

  best
}

// A panel is as wide as its grid and any word, and breaks no word of the message that would be
// whole on a page of its own.
fn narrowest_panel(panels: [Panel], request: Request) -> Int {
  var width = max(min_panel_width, column_width(request.words))
  for panel in panels { width = max(width, panel.grid.shape.width * square_size) }
  if request.message is some(message) {
    for word in message.spelling.words() {
      width = max(width, min(glyphs(word).size * message_letter_width, min_content_width))
    }
  }

  width
}

// The width of the smallest paper of A4's shape that holds the page.
fn paper_width(layout: Layout, panels: [Panel], request: Request) -> Int {
  var page = Page { layout }
  for i, panel in panels {
    page.start_panel(i, panel.grid)
    page.add_lists(request, panel.positions, is_key: false)
  }

  max(layout.page_width(), (page.height() * a4_width).ceil_div(a4_height))
}

// The panels share out any more width that the heading needs.
fn Layout.narrowest(panel_count: Size, columns: Int, panel_width: Int) -> Layout {
  under_heading = (min_content_width - (columns - 1) * panel_gap).ceil_div(columns)
  Layout { panel_count, columns, panel_width: max(panel_width, under_heading) }
}

fn Layout.page_width(self) -> Int {
  @columns * (@panel_width + panel_gap) - panel_gap + 2 * margin
}

fn color_of(word: Int) -> Str { colors[word % colors.size] }

fn column_width(words: [Word]) -> Int {
  var letters = 0
  for word in words { letters = max(letters, unicode.display_width(word.spelling)) }
  (letters + 1) * word_letter_width
}

fn Page.height(self) -> Int { max(@bottom, @earlier_bottom) + margin }

// Leaves room for the next panel's grid. A lone grid is centered. One of several is numbered, and
// lines up with its words, so that they can't be taken for a neighbor's.
fn Page.start_panel(edit self, index: Int, grid: Grid) {
  if @layout.panel_count == 1 {
    @grid_left = margin + (@layout.panel_width - grid.shape.width * square_size) / 2
  } else {
    column = index % @layout.columns
    @earlier_bottom = max(@earlier_bottom, @bottom)
    @left = margin + column * (@layout.panel_width + panel_gap)
    @grid_left = @left
    if column == 0 {
      @grid_top = @earlier_bottom + label_height + if index > 0 { panel_gap } else { 0 }
    }

    @elements.push("""
      <text x="{@left}" y="{@grid_top - 18}" font-size="17" font-weight="bold">{printout.label(index, @layout.panel_count)}</text>
      """)
  }

  @bottom = @grid_top + grid.shape.height * square_size + 16
}

fn Page.center(self, square: Square) -> (Int, Int) {
  (
    @grid_left + square.x * square_size + square_size / 2,
    @grid_top + square.y * square_size + square_size / 2,
  )
}

fn Page.add_heading(edit self, title: Str, aside: Str, request: Request) {
  hint = printout.directions_hint(request.directions)
  @elements.push("""
    <text x="{margin}" y="68" font-size="32" font-weight="bold">{title}</text>
    <text x="{@layout.page_width() - margin}" y="68" font-size="15" text-anchor="end">{aside}</text>
    <text x="{margin}" y="98" font-size="15">{hint}</text>
    """)
}

fn Page.add_grid(edit self, number: Int, grid: Grid) {
  id = if @layout.panel_count == 1 { "letters" } else { "letters-{number + 1}" }
  var letters = List<Html>()
  for index, letter in grid.letters {
    (x, y) = @center(grid.shape.square(index))
    letters.push("<text x=\"{x}\" y=\"{y + 8}\">{Text.from_chars([letter])}</text>\n")
  }

  width = grid.shape.width * square_size
  height = grid.shape.height * square_size
  @elements.push("""
    <rect x="{@grid_left - 6}" y="{@grid_top - 6}" width="{width + 12}" height="{height + 12}" rx="10" fill="none" stroke="#222" stroke-width="2"/>
    <g id="{id}" font-size="22" text-anchor="middle">
    {letters}</g>
    """)
}

// A loop is a rectangle with round ends, turned about the word's first letter.
fn Page.add_loop(edit self, word: Word, answer: Spot, color: Str) {
  (x, y) = @center(answer.start)
  dx = F64(answer.direction.dx)
  dy = F64(answer.direction.dy)
  angle = dy.atan2(dx).to_degrees().to_fixed(0)
  length = dx.hypot(dy) * F64((word.letters.size - 1) * square_size) + F64(2 * loop_radius)
  @elements.push("""
    <rect class="answer" transform="translate({x} {y}) rotate({angle})" x="{-loop_radius}" y="{-loop_radius}" width="{length.to_fixed(1)}" height="{2 * loop_radius}" rx="{loop_radius}" fill="{color}" fill-opacity="0.13" stroke="{color}" stroke-width="2"><title>{word.spelling}</title></rect>
    """)
}

fn Page.add_highlight(edit self, square: Square) {
  (x, y) = @center(square)
  @elements.push("""
    <rect class="message" x="{x - 14}" y="{y - 14}" width="28" height="28" rx="3" fill="#ffe680"/>
    """)
}

fn Page.add_lists(edit self, request: Request, positions: [Size], is_key: Bool) {
  @add_word_list(positions.map(position => request.words[position]), is_colored: is_key)
  if request.message is some(message) { @add_message(message, is_masked: not is_key) }
}

fn Page.add_word_list(edit self, words: [Word], is_colored: Bool) {
  columns = @layout.panel_width / column_width(words)
  rows = words.size.ceil_div(columns)
  for i, word in words {
    x = @left + i / rows * (@layout.panel_width / columns)
    y = @bottom + (i % rows + 1) * line_height
    color = if is_colored { color_of(i) } else { "#222" }
    @elements.push("""
      <text x="{x}" y="{y}" font-size="17" fill="{color}">{word.spelling}</text>
      """)
  }

  @bottom += rows * line_height
}

fn Page.add_message(edit self, message: Word, is_masked: Bool) {
  @bottom += 24
  for line in wrapped(printout.message_hint, @layout.panel_width / hint_letter_width) {
    @bottom += hint_line_height
    @elements.push("""
      <text x="{@left}" y="{@bottom}" font-size="15">{line.join("")}</text>
      """)
  }

  for line in wrapped(message.spelling, @layout.panel_width / message_letter_width) {
    @bottom += line_height + 8
    for column, glyph in line {
      left = @left + column * message_letter_width
      is_letter = has_letter(glyph)
      if is_letter {
        @elements.push("""
          <rect x="{left + 2}" y="{@bottom + 4}" width="{message_letter_width - 4}" height="1"/>
          """)
      }

      if glyph == " " or (is_letter and is_masked) { continue }
      @elements.push("""
        <text x="{left + message_letter_width / 2}" y="{@bottom}" font-size="19" text-anchor="middle">{glyph}</text>
        """)
    }
  }
}

// Breaks lines at spaces, and inside a word only if it's longer than a line.
fn wrapped(text: Str, columns: Int) -> List<List<Text>> {
  var lines = List<List<Text>>()
  for word in text.words() {
    for piece in glyphs(word).chunks(columns) {
      if edit lines.last() is some(line) and line.size + 1 + piece.size <= columns {
        line.push(" ")
        line.extend(piece)
      } else {
        lines.push(piece)
      }
    }
  }

  lines
}

fn Page.svg(self) -> Text {
  width = @layout.page_width()
  height = @height()
  lines: List<Html> = @elements.map(element => "{element}\n")
  document: Html = """
    <svg xmlns="http://www.w3.org/2000/svg" viewBox="0 0 {width} {height}" font-family="Helvetica, Arial, sans-serif" fill="#222">
    <rect width="{width}" height="{height}" fill="#fff"/>
    {lines}</svg>

    """
  document.xml()
}
