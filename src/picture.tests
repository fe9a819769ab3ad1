import ./grid { Direction, Shape }
import ./lists
import ./puzzle { Puzzle }
import ./samples { grid_of, request_for, spot }
import ./viewer { Mark, View }
import ./words { Accents, parse_message }

const sample_request = request_for("it's, to", message: "<Qq>")

const sample = Puzzle {
  grid: grid_of("ITS/QQO/XTX"),
  answers: [spot(0, 0, :right), spot(1, 2, :up_right)],
}

fn lone_key(puzzle: Puzzle, request: Request) -> Text {
  key([Part { positions: lists.positions(request.words.size), puzzle }], request)
}

fn lone_sheet(grid: Grid, request: Request) -> Text {
  sheet([Panel { positions: lists.positions(request.words.size), grid }], request)
}

test "the key has a loop from each answer's first letter to its last" {
  svg = lone_key(sample, sample_request)
  expect svg.count("class=\"answer\"") == 2 and svg.count("class=\"message\"") == 2
  expect svg.contains(`<text x="308" y="152">I</text>`)
    and svg.contains(`<text x="348" y="232">T</text>`)
  expect svg.contains(`"translate(308 144) rotate(0)" x="-14" y="-14" width="108.0"`)
  expect svg.contains(`"translate(348 224) rotate(-45)" x="-14" y="-14" width="84.6"`)
}

test "the sheet shows neither the answers nor the message" {
  svg = lone_sheet(sample.grid, sample_request)
  expect not svg.contains("class=\"answer\"") and not svg.contains("class=\"message\"")
  expect svg.count(">Q<") == 2 and lone_key(sample, sample_request).count(">Q<") == 4
  expect svg.contains(">&lt;<")
}

expect wrapped("A BC DEFGHI J", 4).map(line => line.join("")) == ["A BC", "DEFG", "HI J"]

// The rest of these tests look at what's drawn, for puzzles whose answers are known beforehand.
data Scene {
  puzzle: Puzzle,
  request: Request,
  answer_squares: List<List<Square>>,
  message_squares: List<Square>,
}

type Small = Int where 0 <= it < 20
data Line { x: Small, y: Small, direction: Direction, length: Small }

// Each line becomes an answer, as far as it stays in the grid. The first letters that are left
// become the message, with a break after every seventh.
fn scene_of(width: Int, height: Int, lines: [Line], message_size: Int) -> Scene {
  alphabet = "ABCDEFGHIJKLMNOPQRSTUVWXYZÉΩ字".char_list()
  grid = Grid {
    shape: Shape { width, height },
    letters: List.filled_by(width * height, i => alphabet[i % alphabet.size]),
  }

  var answers = List<Spot>(), answer_squares = List<List<Square>>(), words = List<Word>()
  for line in lines {
    answer = spot(line.x % width, line.y % height, line.direction)
    squares = List
      .filled_by(line.length + 1, i => answer.square(i))
      .filter(square => grid.shape.has(square))
    letters = squares.map(square => grid.at(square))
    answers.push(answer)
    answer_squares.push(squares)
    words.push(Word { spelling: "{Text.from_chars(letters)}.", letters })
  }

  leftovers = List
    .filled_by(width * height, i => Square { x: i % width, y: i / width })
    .filter(square => not answer_squares.any(squares => squares.has(square)))
  message_squares = copy leftovers.first_items(message_size)
  message = message_squares
    .map(square => grid.at(square))
    .chunks(7)
    .map(letters => Text.from_chars(letters))
    .join("& ")
  Scene {
    puzzle: Puzzle { grid, answers },
    request: Request { ..request_for("", directions: Direction.all[1..], message: message), words },
    answer_squares,
    message_squares,
  }
}

// Returns the grid's letters in reading order, once they're seen to stand in rows and columns.
fn grid_letters(view: View, grid: Grid) -> List<Mark> {
  letters = view.marks.filter(mark => mark.get("id").starts_with("letters"))
  expect letters.map(mark => mark.text) == grid.letters.map(letter => "{letter}")
  for i, letter in letters {
    (x, y) = letter.area().middle()
    if i % grid.shape.width > 0 {
      (left_x, left_y) = letters[i - 1].area().middle()
      expect x > left_x and y == left_y
    }

    if i >= grid.shape.width {
      (upper_x, upper_y) = letters[i - grid.shape.width].area().middle()
      expect x == upper_x and y > upper_y
    }
  }

  letters
}

// Returns the squares whose letters are in the shape, and expects none to be near its edge.
fn squares_inside(shape: Mark, letters: [Mark], grid: Grid) -> Set<Square> {
  var squares = Set<Square>()
  for i, letter in letters {
    if not shape.surrounds(letter.area().middle()) { continue }
    expect shape.surrounds(letter.area().middle(), clearance: 10.0)
    _ = squares.add(Square { x: i % grid.shape.width, y: i / grid.shape.width })
  }

  squares
}

fn expect_all_legible(view: View) {
  for i, mark in view.marks {
    // A loop is turned, and stays close to its letters.
    if mark.get("class") != "answer" { expect view.area.holds(mark.area()) }
    area = mark.area()
    expect area.left < area.right and area.top < area.bottom
    if not mark.is_text { continue }

    expect area.bottom - area.top >= 10.0 and mark.is_opaque() and mark.get("fill") != "#fff"
    expect not view.marks[i + 1..].any(later => later.is_opaque() and later.area().overlaps(area))
  }
}

// The hint may take several lines in a narrow panel.
fn hint_lines(view: View) -> List<Text> {
  lines = view.marks
    .map(mark => mark.text)
    .filter(text => text.size > 1 and printout.message_hint.contains(text))
  expect lines.join(" ") == printout.message_hint
  lines
}

fn expect_heading(view: View, title: Str, request: Request) {
  expect view.marks.count(mark => mark.text == title) == 1
  expect view.marks.count(mark => mark.text == printout.directions_hint(request.directions)) == 1
}

// Expects the word list under the grid, and then a blank for each letter of the message.
fn expect_lists(view: View, letters: [Mark], request: Request, shows_message: Bool) {
  foot = letters[letters.size - 1].area().bottom
  var expected = request.words.map(word => word.spelling)
  if request.message is some(message) {
    shown = message.spelling.char_list().filter(c => c == '&' or (shows_message and c != ' '))
    expected += hint_lines(view) + shown.map(c => "{c}")
  }

  below = view.marks.filter(mark => mark.get("class") != "answer" and mark.area().top > foot)
  expect below.filter(mark => mark.is_text).map(mark => mark.text) == expected
  expect below.count(mark => not mark.is_text) == request.message_letters().size
}

fn expect_right_key(scene: Scene) {
  view = View.of(lone_key(scene.puzzle, scene.request))
  expect_heading(view, "Word Search Key", scene.request)
  expect_solved(view, scene)
}

fn expect_solved(view: View, scene: Scene) {
  grid = scene.puzzle.grid
  letters = grid_letters(view, grid)
  loops = view.where_set("class", "answer")
  expect loops.map(mark => squares_inside(mark, letters, grid))
    == scene.answer_squares.map(squares => Set.of(squares))
  expect loops.map(mark => mark.text) == scene.request.words.map(word => word.spelling)
  expect loops.all(mark => colors.has(mark.get("stroke")) and mark.get("stroke-width") != "0")
  expect view.where_set("class", "message").map(mark => squares_inside(mark, letters, grid))
    == scene.message_squares.map(square => Set.of([square]))
  expect view.where_set("class", "message").all(mark => mark.is_opaque())
  for mark in loops {
    expect view.where_set("fill", mark.get("stroke"))
      .any(entry => entry.is_text and entry.text == mark.text)
  }

  expect_lists(view, letters, scene.request, shows_message: true)
  expect_all_legible(view)
}

fn expect_right_sheet(scene: Scene) {
  view = View.of(lone_sheet(scene.puzzle.grid, scene.request))
  expect_heading(view, "Word Search", scene.request)
  expect_unsolved(view, scene)
}

fn expect_unsolved(view: View, scene: Scene) {
  grid = scene.puzzle.grid
  letters = grid_letters(view, grid)

  // No shape singles out some of the letters, and nor does their own style.
  for shape in view.marks.filter(mark => not mark.is_text) {
    count = squares_inside(shape, letters, grid).size
    expect count == 0 or count == letters.size
  }

  styles = letters.map(mark => mark.attributes.filter((name, _) => name != "x" and name != "y"))
  expect styles.all(style => style == styles[0])
  expect_lists(view, letters, scene.request, shows_message: false)
  expect_all_legible(view)
}

test "both pictures show the whole puzzle, and only the key marks it" (
  width: Small,
  height: Small,
  first: Line,
  more: List<Line>,
  message_size: Small,
) {
  scene = scene_of(width + 1, height + 1, [first] + more, 4 * message_size)
  expect_right_key(scene)
  expect_right_sheet(scene)
}

test "a page grows for a wide grid, a long list and a long message" {
  lines = List.filled_by(45, i => Line {
    x: i % 20,
    y: i % 7,
    direction: Direction.all[i % 8],
    length: i % 20,
  })

  scene = scene_of(each(3, 30), 16, lines, 150)
  expect_right_key(scene)
  expect_right_sheet(scene)
}

test "a page grows for a word that's wider than its grid" {
  word = "AB".repeat(30)
  view = View.of(lone_sheet(grid_of("A"), request_for(word, message: word)))
  expect view.marks.any(mark => mark.text == word)
  expect_all_legible(view)
}

// The message is longer than a line, so it's also broken between letters.
test "a message is laid out alike whether or not its letters' accents stand apart" {
  puzzle = Puzzle {
    grid: grid_of("AGGGGGGGGG" + "/GGGGGGGGGG".repeat(4)),
    answers: [spot(0, 0, :right)],
  }

  plain = request_for("a", message: "g".repeat(40))
  accented = Request { ..plain, message: parse_message("g\u{303}".repeat(40), :dropped) }
  expect lone_sheet(puzzle.grid, accented) == lone_sheet(puzzle.grid, plain)
  expect lone_key(puzzle, accented).count(">G\u{303}<") == 40
  expect lone_key(puzzle, accented).replace("\u{303}", "") == lone_key(puzzle, plain)
}

// Several grids on a page. They have one message, so that has the first scene's letters.
fn pictures_of(scenes: [Scene]) -> (View, View) {
  var parts = List<Part>(), words = List<Word>()
  for scene in scenes {
    positions = List.filled_by(scene.request.words.size, i => Size(words.size + i))
    parts.push(Part { positions, puzzle: scene.puzzle })
    words += scene.request.words
  }

  request = Request { ..scenes[0].request, words }
  (View.of(sheet(parts.map(part => Panel.of(part)), request)), View.of(key(parts, request)))
}

// Cuts a page at each grid's number, and expects the pieces to stand well apart, in reading order.
fn panels_of(view: View, count: Int) -> List<View> {
  var panels = List<View>()
  for mark in view.marks {
    if mark.text == "Puzzle {panels.size + 1} of {count}" {
      panels.push(View { area: mark.area(), marks: [] })
    }

    edit panel = panels.last() else continue
    panel.marks.push(mark)
    if mark.get("class") != "answer" { panel.area = panel.area.joined(mark.area()) }
  }

  expect panels.size == count
  for i, panel in panels {
    expect panel.area.top == panel.marks[0].area().top
    expect panel.marks[0].area().left - panel.area.left < 10.0
    for earlier in panels[..i] {
      expect panel.area.top >= earlier.area.bottom + 30.0
        or (panel.area.top == earlier.area.top and panel.area.left >= earlier.area.right + 30.0)
    }
  }

  panels
}

data Lines { first: Line, more: List<Line> } where more.size <= 8
type Several = List<Lines> where 2 <= it.size <= 5

test "each of several grids has its own words, blanks and answers, arranged alike in both pictures" (
  width: Small,
  height: Small,
  several: Several,
  message_size: Small,
) {
  wanted_size = each(0, message_size)
  shared_size = several
      .map(
        lines => scene_of(width % 12 + 1, height % 12 + 1, [lines.first] + lines.more, wanted_size)
      )
      .map(scene => scene.message_squares.size)
      .min()
    else 0
  var scenes = several.map(
    lines => scene_of(width % 12 + 1, height % 12 + 1, [lines.first] + lines.more, shared_size)
  )
  message = scenes[0].request.message
  for edit scene in scenes { scene.request.message = message }

  (unsolved, solved) = pictures_of(scenes)
  expect_heading(unsolved, "Word Search", scenes[0].request)
  expect_heading(solved, "Word Search Key", scenes[0].request)
  expect unsolved.marks.count(mark => mark.text.starts_with("Name ")) == 1
  expect_all_legible(unsolved)
  expect_all_legible(solved)
  for i, panel in panels_of(unsolved, scenes.size) { expect_unsolved(panel, scenes[i]) }
  for i, panel in panels_of(solved, scenes.size) { expect_solved(panel, scenes[i]) }

  expect solved.area == unsolved.area
  expect solved.where_set("font-size", "22") == unsolved.where_set("font-size", "22")
}

fn columns_for(count: Size, width: Int, height: Int) -> Int {
  scene = scene_of(width, height, [Line { x: 0, y: 0, direction: :right, length: 2 }], 0)
  panels = panels_of(pictures_of(List.filled(count, scene)).0, count)
  panels.count(panel => panel.area.top == panels[0].area.top)
}

// Two grids of 5x5 fit either way at the size that the heading allows.
test columns_for {
  2, 5, 5   => 1
  2, 20, 5  => 1
  2, 20, 20 => 1
  2, 5, 20  => 2
  3, 7, 7   => 2
  4, 10, 10 => 2
  6, 10, 10 => 2
  12, 6, 6  => 3
}

// Returns every emoji but the digits in each form that Unicode builds: as a picture or as text,
// with a skin tone, joined to another, as a keycap, and as a flag.
fn emoji_sequences() -> List<Text> {
  var found: List<Text> = ["🇫🇷", "🏴\u{e0067}\u{e0062}\u{e0077}\u{e006c}\u{e0073}\u{e007f}"]
  skin_tones = chars_with("Emoji_Modifier")  // These belong to whatever comes before them.
  for c in chars_with("Emoji").filter(c => not c.is_digit() and not skin_tones.has(c)) {
    found += ["{c}\u{fe0f}", "{c}\u{fe0e}", "{c}\u{fe0f}\u{20e3}"]
  }

  for c in chars_with("Emoji_Modifier_Base") {
    found += ["{c}🏽", "{c}\u{200d}🏫", "{c}🏿\u{200d}♀\u{fe0f}\u{200d}➡\u{fe0f}"]
  }

  found
}

fn chars_with(property: Str) -> List<Char> {
  ranges = unicode.property_ranges(property) else panic("Unicode has this property")
  var found = List<Char>()
  for range in ranges.chunks(2) {
    for code in range[0]..=range[1] {
      found.push(Char.of(u32(code)) else panic("it's a character"))
    }
  }

  found
}

fn everything_shown(message: Str, accents: Accents) -> List<Text> {
  request = request_for("it's, to", message: message, accents: accents)
  [
    Text.from_chars(request.message_letters()),
    printout.text([Part { positions: [0, 1], puzzle: sample }], request),
    lone_sheet(sample.grid, request),
    lone_key(sample, request),
  ]
}

test "every emoji is treated as a smiley is, in the grid, the printout and both pictures" {
  accents = each(Accents.all)
  message = "😀q😀😀 q 😀!"
  with_smiley = everything_shown(message, accents)
  for emoji in emoji_sequences() {
    expect everything_shown(message.replace("😀", emoji), accents)
      == with_smiley.map(shown => shown.replace("😀", emoji))
  }
}
