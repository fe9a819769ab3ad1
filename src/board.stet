// A grid that words can be put on and lifted off. Whatever is done to it, a listed word reads only
// at its own spot, and no banned word reads at all.
import ./grid { Grid, Shape, Spot, Square, blank }
import ./puzzle { Request }
import ./watchlist { Entry, Reading, Watchlist }

// How many words pass through a square along each axis.
type Traffic = [u32; 4]

// Words are known by their positions in the request. A crossing is a square where words on
// different axes meet, so two that overlap end to end don't make one.
pub type Board {
  pub readonly request: read Request,
  pub readonly watchlist: read Watchlist,
  pub readonly grid: Grid,
  pub readonly spots: List<Spot?>,
  pub readonly crossings: Size = 0,
  traffic: List<Traffic>,
}

pub fn Board.new(request: Request, watchlist: Watchlist, shape: Shape) -> Board {
  Board {
    request,
    watchlist,
    grid: Grid(shape),
    spots: List.filled(request.words.size, none),
    traffic: List.filled(shape.area(), [0; 4]),
  }
}

pub fn Board.letters(self, word: Size) -> [Char] { @request.words[word].letters }

pub fn Board.missing_words(self) -> List<Size> {
  claim every word in result { word < @spots.size and @spots[word] is none }
  claim every word, spot in @spots { spot is not none or result.has(word) }

  var missing = List<Size>()
  for word, spot in @spots {
    if spot is none { missing.push(word) }
  }

  missing
}

// Returns how many crossings the word would add here, or none if an edge or a letter is in its way.
pub fn Board.gain(self, word: Size, spot: Spot) -> Size? {
  letters = @letters(word)
  shape = @grid.shape
  if not shape.has(spot.start) or not shape.has(spot.square(letters.size - 1)) { return none }

  var gained: Size = 0
  for offset, letter in letters {
    index = shape.index(spot.square(offset))
    if @grid.letters[index] == blank { continue }
    if @grid.letters[index] != letter { return none }
    if @traffic[index][spot.direction.axis] == 0 and axis_count(@traffic[index]) == 1 {
      gained += 1
    }
  }

  gained
}

// Puts a missing word at a spot where `gain` finds room, unless that spells something that it
// shouldn't. If it completes another missing word in an allowed direction, that is placed too.
pub fn Board.try_place(edit self, word: Size, spot: Spot) -> Bool {
  var new_squares = List<Square>()
  for offset in 0..@letters(word).size {
    if @grid.at(spot.square(offset)) == blank { new_squares.push(spot.square(offset)) }
  }

  @put(word, spot)
  var placed: List<Size> = [word]
  for square in new_squares {
    for reading in @watchlist.readings_through(@grid, square) {
      if @is_answer(reading) { continue }
      if reading.entry is :listed(other)
          and @spots[other] is none
          and @allowed_spot(other, reading.spot) is some(found) {
        @put(other, found)
        placed.push(other)
      } else {
        for added in placed { @erase(added) }
        return false
      }
    }
  }

  true
}

// Takes the words off, apart from any whose letters all belong to words that stay.
pub fn Board.lift(edit self, words: [Size]) {
  lifted = words.filter_map(word => @spots[word].map(spot => (word, spot)))
  for (word, _) in lifted { @erase(word) }
  for (word, spot) in lifted {
    if @grid.shows(@letters(word), spot) { @put(word, spot) }
  }
}

// Goes back to what `spots` was at some earlier time.
pub fn Board.restore(edit self, earlier: [Spot?]) {
  for word, spot in earlier {
    if @spots[word] != spot { @erase(word) }
  }

  for word, spot in earlier {
    if @spots[word] is none and spot is some(old_spot) { @put(word, old_spot) }
  }
}

// What would happen if the message were written in the first gaps.
pub data MessageFit {
  lacking_squares: Int,
  clashes: List<Entry>,  // The words that it would spell, once for each of its letters in them.
  longest_run: Int,      // The most of its letters that would stand side by side.
}

// The board is left as it was.
pub fn Board.try_message(edit self) -> MessageFit {
  message = @request.message_letters()
  squares = @grid.write_in_gaps(message)
  var fit = MessageFit { lacking_squares: message.size - squares.size, clashes: [], longest_run: 0 }
  var run = 0
  for i, square in squares {
    for reading in @watchlist.readings_through(@grid, square) { fit.clashes.push(reading.entry) }
    run = if i > 0 and square == squares[i - 1].step(:right, 1) { run + 1 } else { 1 }
    fit.longest_run = max(fit.longest_run, run)
  }

  for square in squares { @grid.set(square, blank) }
  fit
}

fn Board.is_answer(self, reading: Reading) -> Bool {
  reading.entry is :listed(word)
    and @spots[word] is some(own)
    and own.is_same_line(reading.spot, @letters(word).size)
}

// A palindrome may run in an allowed direction from its other end.
fn Board.allowed_spot(self, word: Size, spot: Spot) -> Spot? {
  [spot, spot.reversed(@letters(word).size)].first_where(
    way => @request.directions.has(way.direction) and @grid.shows(@letters(word), way)
  )
}

fn Board.put(edit self, word: Size, spot: Spot) {
  require @spots[word] is none

  for offset, letter in @request.words[word].letters {
    square = spot.square(offset)
    @grid.set(square, letter)
    edit traffic = @traffic[@grid.shape.index(square)]
    traffic[spot.direction.axis] += 1
    if traffic[spot.direction.axis] == 1 and axis_count(traffic) == 2 { @crossings += 1 }
  }

  @spots[word] = spot
}

fn Board.erase(edit self, word: Size) {
  spot = @spots[word].take() else return
  for offset in 0..@letters(word).size {
    square = spot.square(offset)
    edit traffic = @traffic[@grid.shape.index(square)]
    traffic[spot.direction.axis] -= 1
    if traffic[spot.direction.axis] == 0 and axis_count(traffic) == 1 { @crossings -= 1 }
    if axis_count(traffic) == 0 { @grid.set(square, blank) }
  }
}

fn axis_count(traffic: Traffic) -> Int { traffic.count(words => words > 0) }
