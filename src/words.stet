// Turns what the teacher typed into the capital letters that go in the grid.
import unicode

pub type Letters = List<Char> where it.size > 0

// The spelling is for people to read, and keeps its accents, spaces and punctuation, as in DON'T.
pub data Word { spelling: Text, letters: Letters }

// Whether A to Z keep their accents in the grid. Other letters always do.
pub type Accents = kept | dropped

// These entries have no letters, or have something that can't go in a square, such as a digit.
pub data NotWords { entries: List<Text> }

// Reads a spelling list, whose words are separated by line breaks, commas or tabs.
pub fn parse_spelling_list(text: Str, accents: Accents = :kept) -> List<Word> {
  parse_entries(unicode.split_where(text, c => is_line_break(c) or c is ',' | '\t'), accents)
}

// Spaces separate banned words too. If "darn heck" were one entry, neither word would be kept out,
// and nothing on the page would show it.
pub fn parse_banned_list(text: Str, accents: Accents = :kept) -> List<Word> {
  claim if succeeds and accents is :dropped {
    every word in result { is_plain(word.letters) }
  }

  parse_entries(unicode.split_where(text, c => c == ',' or c.is_space()), accents)
}

// A message may have any punctuation or emoji, which stay out of the grid. A blank message is no
// message.
pub fn parse_message(text: Str, accents: Accents = :kept) -> Word? {
  if tidy(text).is_empty() { return none }

  // An underscore becomes a space, since pupils would take it for one of the message's blanks.
  pieces = unicode.split_where(text, c => unicode.category(c) is :connector_punctuation)
  spelling = capitalize(pieces.join(" "))
  without_emoji = glyphs(spelling).filter(glyph => not is_emoji(glyph)).join("")
  message = parse(without_emoji, accents, c => c == ' ' or unicode.is_punctuation_or_symbol(c))
    else fail NotWords { entries: [text] }
  Word { spelling, letters: message.letters }
}

// Cuts text into its characters, but keeps an emoji whole, and each mark with the one before it.
// Any other grapheme may have several letters, which each need a square and a blank.
pub fn glyphs(text: Str) -> List<Text> {
  var found = List<Text>()
  for grapheme in unicode.graphemes(text) {
    if is_emoji(grapheme) {
      found.push(grapheme)
      continue
    }

    for c in grapheme.chars {
      if is_mark(c) and edit found.last() is some(glyph) {
        glyph.push_char(c)
      } else {
        found.push(Text.from_chars([c]))
      }
    }
  }

  found
}

pub fn has_letter(glyph: Str) -> Bool {
  not is_emoji(glyph) and glyph.char_list().any(c => unicode.is_letter(c))
}

// Any symbol counts, with whatever styles it or joins it to others. ℹ is the one letter that's also
// an emoji, if it's styled as one.
fn is_emoji(grapheme: Str) -> Bool {
  chars = grapheme.char_list()
  (unicode.is_punctuation_or_symbol(chars[0]) or (chars[0] == 'ℹ' and chars.size > 1))
    and chars[1..].all(c => unicode.is_punctuation_or_symbol(c) or is_emoji_part(c))
}

table is_emoji_part(c: Char) -> Bool {
  '\u{fe0e}' or '\u{fe0f}'  => true  // These ask for a plain or a colored picture.
  '\u{200d}'                => true  // This joins two pictures into one.
  '\u{20e3}'                => true  // This makes a keycap.
  '\u{e0020}'..='\u{e007f}' => true  // These name a region's flag.
  else                      => false
}

fn parse_entries(entries: [Str], accents: Accents) -> List<Word> {
  // No entry is dropped in silence: unless it's blank, it becomes a word or the list is refused.
  claim if succeeds {
    every entry in entries {
      capitalize(entry).is_empty() or any word in result { word.spelling == capitalize(entry) }
    }
  }

  // Each word comes from an entry, and has all of its spelling's grid form but the joiners.
  claim if succeeds {
    every word in result {
      word.letters == grid_form(word.spelling, accents).filter(c => not is_joiner(c))
        and any entry in entries { word.spelling == capitalize(entry) }
    }
  }

  claim if succeeds and accents is :dropped {
    every word in result { is_plain(word.letters) }
  }

  claim if fails NotWords(e) { e.entries.size > 0 }

  var words = List<Word>(), seen = Set<(Text, Text)>(), rejected = List<Text>()
  for at, entry in entries {
    invariant every done in entries[..at] {
      capitalize(done).is_empty() or seen.has((capitalize(done), lowercase(done)))
    }

    invariant every known in seen {
      not rejected.is_empty() or any word in words { word.spelling == known.0 }
    }

    spelling = capitalize(entry)

    // Capitals alone don't show that an entry is a repeat, since Maße and Masse have the same ones.
    cases = (spelling, lowercase(entry))
    if spelling.is_empty() or seen.has(cases) { continue }
    seen.add(cases)
    if parse(spelling, accents, is_joiner) is some(word) {
      words.push(word)
    } else {
      rejected.push(unicode.trim(entry))
    }
  }

  if not rejected.is_empty() { fail NotWords { entries: rejected } }
  words
}

// Returns none if there are no letters, or if something is neither a letter nor to be left out.
fn parse(spelling: Str, accents: Accents, is_left_out: fn(Char) -> Bool) -> Word? {
  kept = grid_form(spelling, accents).filter(c => not is_left_out(c))
  if not kept.all(c => unicode.is_letter(c)) { return none }
  Word { spelling, letters: try Letters.of(kept) }
}

fn grid_form(spelling: Str, accents: Accents) -> List<Char> {
  claim if accents is :kept { result == spelling.char_list() }

  // Only marks are left out, and only accents are taken off.
  claim if accents is :dropped {
    result.filter(c => not is_mark(c))
      == spelling.char_list().map(c => unaccented(c)).filter(c => not is_mark(c))
  }

  claim if accents is :dropped { is_plain(result) }

  if accents is :kept { return spelling.char_list() }

  var plain = List<Char>()
  for c in spelling.char_list().map(c => unaccented(c)) {
    // Unicode has no single character for some letters, such as Ẹ́, so their marks stand apart.
    if is_mark(c) and plain.last() is some('A'..='Z') { continue }
    plain.push(c)
  }

  plain
}

pub spec fn is_plain(letters: [Char]) -> Bool {
  every c in letters { not is_accented(c) }
}

pub fn is_accented(c: Char) -> Bool { c is not 'A'..='Z' and unaccented(c) != c }

// É becomes E. Ø doesn't come apart, and Й isn't built on one of A to Z, so they stay as they are.
fn unaccented(c: Char) -> Char {
  base = unicode.nfd(Text.from_chars([c])).char_list()[0]
  if base is 'A'..='Z' { base } else { c }
}

// An accent may be typed apart from its letter, so this joins them to share a square. It also
// replaces the modifier apostrophe, which Unicode counts as a letter.
fn capitalize(text: Str) -> Text {
  unicode.nfc(unicode.upper(tidy(text))).replace("\u{2bc}", "’")
}

fn lowercase(text: Str) -> Text { unicode.nfc(unicode.lower(tidy(text))) }

fn tidy(text: Str) -> Text { unicode.words(text).join(" ") }

fn is_joiner(c: Char) -> Bool {
  c is ' ' | '.' | '-' | '\u{2010}' | '\u{2011}' | '\'' | '‘' | '’'
}

fn is_mark(c: Char) -> Bool {
  unicode.category(c) is :nonspacing_mark | :spacing_mark | :enclosing_mark
}

fn is_line_break(c: Char) -> Bool { c is '\n'..='\r' | '\u{85}' | '\u{2028}' | '\u{2029}' }
