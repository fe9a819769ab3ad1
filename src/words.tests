fn spellings(words: [Word]) -> List<Text> { words.map(word => word.spelling) }

test "line breaks, commas and tabs separate words" {
  words = parse_spelling_list("cat, dog\r\n\n  Bird\tfish\rant,")
  expect spellings(words) == ["CAT", "DOG", "BIRD", "FISH", "ANT"]
}

// A word processor may end its lines with any of these. Taken as spaces, they'd run words together.
test "so do the rarer line breaks" {
  line_break = each("\u{b}", "\u{c}", "\u{85}", "\u{2028}", "\u{2029}")
  expect spellings(parse_spelling_list("cat{line_break}dog")) == ["CAT", "DOG"]
}

test "only a word's letters go in the grid" {
  expect parse_spelling_list("ice  cream\ndon’t") == [
    Word { spelling: "ICE CREAM", letters: "ICECREAM".char_list() },
    Word { spelling: "DON’T", letters: "DONT".char_list() },
  ]
}

test "an accented letter takes one square, however it was typed" {
  expect parse_spelling_list(each("caf\u{e9}", "cafe\u{301}"))[0].letters == "CAFÉ".char_list()
}

expect spellings(parse_spelling_list("cat, dog, Cat")) == ["CAT", "DOG"]

expect parse_spelling_list(
  each("caf\u{e9}, CAFE\u{301}", "ice cream, Ice  Cream ", "οδος, ΟΔΟΣ")
).size == 1

expect spellings(parse_banned_list("darn heck,\ngo-away")) == ["DARN", "HECK", "GO-AWAY"]
expect parse_spelling_list("1. cat, dog, --") fails NotWords { entries: ["1. cat", "--"] }
expect parse_banned_list("darn;heck") fails NotWords { entries: ["darn;heck"] }

expect parse_message("Well done, all!")
  == Word { spelling: "WELL DONE, ALL!", letters: "WELLDONEALL".char_list() }

expect parse_message(" ") is none
expect parse_message(each("Room 12", "!", "_")) fails NotWords { .. }

test "any text gives words of letters, or names an entry" (text: Text) {
  words = parse_spelling_list(text) catch e {
    expect not e.entries.is_empty()
    return
  }

  expect words.all(word => word.letters.all(c => unicode.is_letter(c)))
}

// Says what a parser makes of a character that stands between two letters.
fn fate(c: Char, parser: fn(Str) -> List<Word> fails NotWords) -> Str {
  words = parser("a{c}b") catch _ { return "refused" }
  match words.map(word => Text.from_chars(word.letters)) {
    ["A", "B"] => "separates"
    ["AB"] => "left out"
    [letters] if letters == "A{c}B".upper_ascii() => "kept"
    else => "garbled"
  }
}

test "each ASCII character is kept, left out, a separator or refused" {
  for code in 0..128 {
    c = Char(u8(code))
    expected = match c {
      'a'..='z' | 'A'..='Z' => "kept"
      ' ' | '-' | '\'' | '.' => "left out"
      ',' | '\t' | '\n' | '\u{b}' | '\u{c}' | '\r' => "separates"
      else => "refused"
    }

    expect fate(c, parse_spelling_list) == expected
    expect fate(c, parse_banned_list) == if c == ' ' { "separates" } else { expected }
  }
}

expect fate('\u{a0}', parse_banned_list) == "separates"

// In capitals, some of these turn into others, or into pairs of them.
const small_letters = "sßſiıfﬁéeµμ".char_list()
type SmallLetter = Int where 0 <= it < small_letters.size
type Entry = List<SmallLetter> where 1 <= it.size <= 2

test "a list in small letters has a word for each different entry" (drawn: List<Entry>) {
  entries = drawn.map(entry => Text.from_chars(entry.map(at => small_letters[at])))
  expect parse_spelling_list(entries.join(",")).size == Set.of(entries).size
}

test "no apostrophe or hyphen gets a square, however it was typed" {
  mark = each("'", "\u{2018}", "\u{2019}", "\u{2bc}", "-", "\u{2010}", "\u{2011}")
  typed = each("{mark}tis", "ti{mark}s", "tis{mark}")
  words = each(parse_spelling_list(typed), parse_banned_list(typed), [
    parse_message(typed) else panic("it isn't blank"),
  ])
  expect words.map(word => Text.from_chars(word.letters)) == ["TIS"]
}

fn plain_letters(list: Str) -> List<Text> {
  parse_spelling_list(list, :dropped).map(word => Text.from_chars(word.letters))
}

expect plain_letters("é, È, ệ, ç, Ñ, ü, İ, \u{212b}") == ["E", "E", "E", "C", "N", "U", "I", "A"]

// Ǿ and Ǣ come apart, but not into one of A to Z. So does a Korean syllable.
expect plain_letters("øœłđ, йά, ǿǣ, ǆ, 한") == ["ØŒŁĐ", "ЙΆ", "ǾǢ", "Ǆ", "한"]

test "only the grid loses an accent, however it was typed" {
  typed = each("l'\u{e9}t\u{e9}", "l'e\u{301}te\u{301}")
  expected = Word { spelling: "L'ÉTÉ", letters: "LETE".char_list() }
  expect parse_spelling_list(typed, :dropped) == [expected]
  expect parse_banned_list(typed, :dropped) == [expected]
  expect parse_message(typed, :dropped) == expected
}

// U+01F0 is one character as a small letter, but its capital is a J and a caron.
test "a letter with no character of its own can only go in the grid without its accents" {
  (typed, spelling, letters) = each(
    ("e\u{323}\u{301}ja", "\u{1eb8}\u{301}JA", "EJA"),
    ("\u{1f0}a", "J\u{30c}A", "JA"),
    ("aq\u{303}\u{301}", "AQ\u{303}\u{301}", "AQ"),
  )
  expect parse_spelling_list(typed, :dropped) == [Word { spelling, letters: letters.char_list() }]
  expect parse_spelling_list(typed) fails NotWords { .. }
}

test "a mark that isn't on one of A to Z is still refused" {
  typed = each("aø\u{303}", "aж\u{301}", "aΐ", "कि", "\u{301}a", "a-\u{301}b", "a \u{301}b")
  expect parse_spelling_list(typed, :dropped) fails NotWords { .. }
  expect parse_message(typed, :dropped) fails NotWords { .. }
}

expect glyphs("G\u{303}\u{301}É 👍🏽") == ["G\u{303}\u{301}", "É", " ", "👍🏽"]

// In Thai, these two letters are one grapheme.
expect glyphs("ทำ") == ["ท", "ำ"]

test "what styles or joins an emoji doesn't make one of a digit or a letter" {
  typed = each("a {each(0..10)}\u{fe0f}\u{20e3}", "a 1\u{20e3}", "a ❤\u{200d}1", "a\u{200d}b")
  expect parse_message(typed, each(Accents.all)) fails NotWords { .. }
}

expect spellings(parse_spelling_list("côte, côté, cote, Côte", :dropped))
  == ["CÔTE", "CÔTÉ", "COTE"]
