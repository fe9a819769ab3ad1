// Fills the squares that no word or decoy covers, without spelling a listed or a banned word.
import random { Rng }
import unicode
import ./grid { Direction, Grid, Square, blank }
import ./watchlist { Watchlist }
import ./words { Word }

const max_dead_ends = 2_000

// These scripts have capitals that look like Latin ones, so A to Z could seem to finish a word.
table alphabet_of(script: unicode.Script) -> Str {
  :greek    => "ΑΒΓΔΕΖΗΘΙΚΛΜΝΞΟΠΡΣΤΥΦΧΨΩ"
  :cyrillic => "АБВГДЕЖЗИЙКЛМНОПРСТУФХЦЧШЩЬЮЯ"
  :armenian => "ԱԲԳԴԵԶԷԸԹԺԻԼԽԾԿՀՁՂՃՄՅՆՇՈՉՊՋՌՍՎՏՐՑՒՓՔՕՖ"
  else      => "ABCDEFGHIJKLMNOPQRSTUVWXYZ"
}

// Only the squares in `free` may change, and a decoy there gives way if it has to. Returns false if
// the lists rule out so much that no way to fill the gaps was found.
pub fn fill_with_letters(
  edit grid: Grid,
  free: Set<Square>,
  whole_list: [Word],
  watchlist: Watchlist,
  edit rng: Rng,
) -> Bool {
  var pending = grid.gaps(), dead_ends = 0
  own_letters = whole_list.flat_map(word => word.letters)
  distinct_letters = Set.of(own_letters).keys()
  alphabet = alphabet_of(unicode.script(own_letters[0])).char_list()
  while pending.pop() is some(square) {
    // The words' own letters come first, since any others would make the answers stand out.
    if try_letters(edit grid, square, rng.sample(own_letters, 1), watchlist)
        or try_letters(
          edit grid,
          square,
          rng.sample(distinct_letters, distinct_letters.size),
          watchlist,
        )
        or try_letters(edit grid, square, rng.sample(alphabet, alphabet.size), watchlist) {
      continue
    }

    // Every letter would finish a word here, so the filler beside it has to change.
    dead_ends += 1
    if dead_ends > max_dead_ends { return false }
    for direction in Direction.all {
      neighbor = square.step(direction, 1)
      if free.has(neighbor) and grid.at(neighbor) != blank {
        grid.set(neighbor, blank)
        pending.push(neighbor)
      }
    }

    pending.push(square)
  }

  true
}

// Writes the first of the letters that finishes no word, if there is one.
fn try_letters(edit grid: Grid, square: Square, letters: [Char], watchlist: Watchlist) -> Bool {
  for letter in letters {
    grid.set(square, letter)
    if watchlist.readings_through(grid, square).is_empty() { return true }
  }

  grid.set(square, blank)
  false
}
