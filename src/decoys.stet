// Plants misleading beginnings of the listed words in the gaps, such as NECESS for NECESSARY.
import random { Rng }
import ./grid { Grid, Spot, Square, blank }
import ./lists
import ./puzzle { Request }
import ./watchlist { Watchlist }

const min_length = 2

// Each gap considers this many words, which for a spelling list is all of them.
const words_per_gap = 30

// The first `length` letters of a word, by its position in the request.
pub data Decoy { word: Size, spot: Spot, length: Int }

// Returns the decoys that were planted. A gap that none can cover stays blank.
pub fn plant(
  edit grid: Grid,
  request: Request,
  watchlist: Watchlist,
  edit rng: Rng,
) -> List<Decoy> {
  all_words = lists.positions(request.words.size)
  var planted = List<Decoy>(), uses = List.filled(request.words.size, 0), gaps = grid.gaps()
  rng.shuffle(edit gaps)
  for gap in gaps {
    if grid.at(gap) != blank { continue }

    var candidates = rng.sample(all_words, words_per_gap)
      .flat_map(word => decoys_through(grid, request, word, gap))
    rng.shuffle(edit candidates)  // This breaks ties.
    candidates.sort_by(decoy => -appeal(grid, request, decoy, uses[decoy.word]))
    for decoy in candidates {
      if try_write(
        edit grid,
        request.words[decoy.word].letters[..decoy.length],
        decoy.spot,
        watchlist,
      ) {
        uses[decoy.word] += 1
        planted.push(decoy)
        break
      }
    }
  }

  planted
}

// Returns the longest beginning of the word that fits at each spot that would cover the gap.
fn decoys_through(grid: Grid, request: Request, word: Size, gap: Square) -> List<Decoy> {
  letters = request.words[word].letters
  beginning = letters[..letters.size - 1]
  var found = List<Decoy>()
  for direction in request.directions {
    for offset in 0..beginning.size {
      spot = Spot { start: gap.step(direction, -offset), direction }
      length = fitting_length(grid, beginning, spot)
      if length > offset and length >= min_length { found.push(Decoy { word, spot, length }) }
    }
  }

  found
}

fn fitting_length(grid: Grid, letters: [Char], spot: Spot) -> Int {
  for offset, letter in letters {
    square = spot.square(offset)
    if not grid.shape.has(square) or (grid.at(square) != blank and grid.at(square) != letter) {
      return offset
    }
  }

  letters.size
}

// A longer decoy fools a pupil for longer, but less so if the word would plainly run off the edge.
// The words take turns, since six copies of one beginning fool nobody.
fn appeal(grid: Grid, request: Request, decoy: Decoy, earlier_uses: Int) -> F64 {
  has_room = grid.shape.has(decoy.spot.square(request.words[decoy.word].letters.size - 1))
  F64(decoy.length) * (if has_room { 1.0 } else { 0.5 }) / F64(1 + earlier_uses)
}

// Writes the letters unless they'd finish a listed or a banned word.
fn try_write(edit grid: Grid, letters: [Char], spot: Spot, watchlist: Watchlist) -> Bool {
  var new_squares = List<Square>()
  for offset, letter in letters {
    square = spot.square(offset)
    if grid.at(square) == blank { new_squares.push(square) }
    grid.set(square, letter)
  }

  if new_squares.all(square => watchlist.readings_through(grid, square).is_empty()) { return true }
  for square in new_squares { grid.set(square, blank) }
  false
}
