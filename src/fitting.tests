import ./samples {
  Compound, evener_pairs, expect_shared, list_of_compounds, list_of_lengths, request_for,
}

// Returns how many words each row has, from the fewest to the most.
fn row_sizes(
  list: Str,
  width: Int,
  message: Str = "",
  seed: Int = 1,
  effort: Int = 20_000,
) -> List<Int> {
  request = request_for(list, directions: [:right], message: message)
  families = Families(request.words)
  var rng = random.new(seed)
  parts = fit(
    request,
    families,
    families.longest_chain().size,
    Shape { width, height: 1 },
    effort,
    edit rng,
  )
  expect_shared(parts.map(part => part.positions), request.words)
  parts.map(part => Int(part.positions.size)).sorted()
}

data Row { words: Int, letters: Int }

// Tries every way to put words of these lengths in rows. Returns the fewest rows, and for those,
// the least sum of the squares of their sizes, which is lower the more even they are.
fn best_rows(lengths: [Int], room: Int, rows: [Row] = []) -> (Int, Int) {
  length = lengths.first() else return (rows.size, rows.sum(row => row.words * row.words))
  var best = best_rows(lengths[1..], room, rows + [Row { words: 1, letters: length }])
  for i, row in rows {
    if row.letters + length > room { continue }
    var joined = copy rows
    joined[i] = Row { words: row.words + 1, letters: row.letters + length }
    other = best_rows(lengths[1..], room, joined)
    if other < best { best = other }
  }

  best
}

type Length = Int where 1 <= it <= 7

test "words take as few rows, and as even ones, as trying everything" (
  lengths: [Length; 7],
  has_message: Bool,
  seed: Int,
) {
  message = if has_message { "hi" } else { "" }
  widths = lengths.map(length => Int(length))
  sizes = row_sizes(list_of_lengths(widths), 8 + message.size, message, seed)
  expect (sizes.size, sizes.sum(size => size * size)) == best_rows(widths, 8)
}

// No one word can move between these rows if the long ones are together.
expect row_sizes(list_of_lengths([6, 2, 6, 2, 2, 2, 2, 2]), 12, seed: each(1..6)) == [4, 4]
expect row_sizes(list_of_lengths([8, 2, 2, 2, 2]), 8) == [1, 4]

// Giving each word the first row with room, from the longest down, would need a fourth.
expect row_sizes(list_of_lengths([5, 5, 4, 4, 3, 3, 3, 3]), 10) == [2, 3, 3]

// AT's row has to take all that CAT, HAT and BAT leave no room for.
expect row_sizes("cat, hat, bat, at, mow, fig", 9) == [3, 3]

// The last rows to go hold two short words, and many emptier rows have no room for those to move.
test "short words are parted to fill the room beside long ones" {
  lengths = [3, 6, 7, 4].flat_map(length => List.filled(40, length))
  expect row_sizes(list_of_lengths(lengths), 10, effort: packing.usual_effort).size == 80
}

test "a sharing that leaves no square over is found" {
  list = list_of_lengths([2, 4, 5, 2, 3, 3, 5, 3, 9])
  expect row_sizes(list, 9, seed: each(1..4), effort: packing.usual_effort) == [1, 2, 3, 3]
}

// The rows go from just long enough for the longest word to long enough for any sharing.
test "no two rows have room to share their families more evenly" (
  compounds: [Compound; 4],
  slack: u8,
  seed: Int,
) {
  request = request_for(list_of_compounds(compounds), directions: [:right])
  longest = request.words.map(word => word.letters.size).max() else panic("there's a word")
  shape = Shape { width: longest + each(Int(slack) % 12, 50), height: 1 }
  var rng = random.new(seed)
  groups =
    fit(request, Families(request.words), 2, shape, 20_000, edit rng).map(part => part.positions)
  expect_shared(groups, request.words)
  for pair in evener_pairs(groups, request.words) {
    expect pair.any(group => request.only(group).letter_count() > shape.width)
  }
}
