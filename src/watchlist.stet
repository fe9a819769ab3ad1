// Finds the listed and banned words that read through a square. The words are kept in a trie, so a
// long banned list costs the search little more than a short one.
import ./grid { Direction, Grid, Spot, Square, blank }
import ./puzzle { Request }

// A position in one of the request's lists.
pub type Entry = listed(Size) | banned(Size)
pub data Reading { entry: Entry, spot: Spot }

// Each word is stored both ways round, so these four directions cover all eight.
const axes: [Direction; 4] = [:right, :down, :down_right, :up_right]
const root = 0

data Ending { entry: Entry, is_backwards: Bool }

// `endings` has an item for each node.
pub type Watchlist { children: Map<(Size, Char), Size>, endings: List<Ending?>, longest: Size }

// No listed word may lie inside another or hold a banned word, or one could hide the other.
pub fn Watchlist.new(request: Request) -> Watchlist {
  var watchlist = Watchlist { children: Map(), endings: [none], longest: 0 }
  for i, word in request.words { watchlist.add(word.letters, :listed(i)) }
  for i, word in request.banned { watchlist.add(word.letters, :banned(i)) }
  watchlist
}

fn Watchlist.add(edit self, letters: [Char], entry: Entry) {
  @add_path(letters.reversed(), Ending { entry, is_backwards: true })
  @add_path(letters, Ending { entry, is_backwards: false })
  @longest = max(@longest, letters.size)
}

fn Watchlist.add_path(edit self, letters: [Char], ending: Ending) {
  var node: Size = root
  for letter in letters {
    node = @children.get_or_insert((node, letter), @endings.size)
    if node == @endings.size { @endings.push(none) }
  }

  @endings[node] = ending
}

// A word of one letter is returned once for each axis.
pub fn Watchlist.readings_through(self, grid: Grid, square: Square) -> List<Reading> {
  var found = List<Reading>()
  for direction in axes {
    for distance in 0..@longest {
      spot = Spot { start: square.step(direction, -distance), direction }
      if grid.at(spot.start) == blank { break }
      @add_readings_from(grid, spot, distance + 1, edit found)
    }
  }

  found
}

fn Watchlist.add_readings_from(
  self,
  grid: Grid,
  spot: Spot,
  min_length: Int,
  edit found: List<Reading>,
) {
  var node: Size = root
  for offset in 0..@longest {
    node = @children.get((node, grid.at(spot.square(offset)))) else return
    length = offset + 1
    if length >= min_length and @endings[node] is some(ending) {
      found.push(Reading {
        entry: ending.entry,
        spot: if ending.is_backwards { spot.reversed(length) } else { spot },
      })
    }
  }
}
