import ./samples { grid_of, request_for, spot }
import ./words { parse_message }

test "the grid comes first, and then the words as they're spelled" {
  puzzle = Puzzle { grid: grid_of("CAFÉ/ITSA"), answers: [spot(0, 0, :right), spot(0, 1, :right)] }
  expect puzzle_text(puzzle, request_for("café, it's", directions: [:right], message: "A!")) == """
    C A F É
    I T S A

    CAFÉ  IT'S

    Words run right.
    From the top left, the first leftover letters spell a message:
    _ !

    """
}

test "several puzzles are numbered, and each has its own words" {
  request = request_for("at, cat, be", directions: [:right])
  first = Puzzle { grid: grid_of("BEAT"), answers: [spot(2, 0, :right), spot(0, 0, :right)] }
  second = Puzzle { grid: grid_of("CATE"), answers: [spot(0, 0, :right)] }
  parts = [Part { positions: [0, 2], puzzle: first }, Part { positions: [1], puzzle: second }]
  expect text(parts, request) == """
    Puzzle 1 of 2

    B E A T

    AT  BE

    Words run right.

    Puzzle 2 of 2

    C A T E

    CAT

    Words run right.

    """
  expect text(parts[1..], request) == "C A T E\n\nCAT\n\nWords run right.\n"
}

expect directions_hint([:right, :down, :up_left]) == "Words run right, down or up-left."
expect directions_hint(Direction.all) == "Words run in any direction."

expect in_columns(["A", "BBB", "CC"], 10) == ["A    BBB", "CC"]
expect in_columns(["LONGEST", "A"], 4) == ["LONGEST", "A"]

expect request_for("", message: "Très bien, all!").message.map(message => masked(message))
  == "_ _ _ _   _ _ _ _ ,   _ _ _ !"

test "the hint names seven directions, whichever is left out" {
  left_out = each(Direction.all)
  allowed = Direction.all.filter(direction => direction != left_out)
  named = directions_hint(allowed).words().map(word => Text(word.trim_chars(ascii_set(",."))))
  expect Direction.all.filter(direction => named.has(direction.label())) == allowed
}

test "an underscore in the message isn't shown as one of its blanks" {
  expect request_for("", message: "see_you").message.map(message => masked(message))
    == "_ _ _   _ _ _"
}

// Unicode's connectors are the underscore and its look-alikes.
test "whatever else a message holds, pupils see one blank for each of its letters" {
  for code in 0..0x10000 {
    c = Char.of(u32(code)) else continue
    some(message) = (parse_message("a{c}b") catch _ { continue }) else panic("it isn't blank")
    blanks =
      masked(message).char_list().count(mark => unicode.category(mark) is :connector_punctuation)
    expect blanks == message.letters.size
  }
}

test "a letter whose accent stands apart gets one blank, and its accent isn't given away" {
  expect parse_message("G\u{303}a, e\u{323}\u{301}!", :dropped).map(message => masked(message))
    == "_ _ ,   _ !"
}
