// Shares a list among grids so that no word meets a rival, which is a word that it lies inside or
// that lies inside it. Words are known by their positions in the list, and room isn't considered.
import ./conflicts
import ./words { Word }

// A word's depth is the most words that nest inside it, each inside the next. Rivals never have the
// same depth, so a grid for each depth is enough.
pub type Families { pub readonly rivals: List<List<Size>>, depths: List<Size> }

pub fn Families.new(listed: [Word]) -> Families {
  rivals = conflicts.rivals(listed)
  var depths = List<Size?>.filled(listed.size, none)
  for word in positions(listed.size).sorted_by(word => listed[word].letters.size) {
    depths[word] =
      rivals[word].filter_map(rival => depths[rival]).map(depth => depth + 1).max() else 0
  }

  Families { rivals, depths: depths.map(depth => depth else panic("every word was visited")) }
}

pub fn positions(count: Size) -> List<Size> {
  claim result.size == count and every i, position in result { position == i }

  List.filled_by(count, position => Size(position))
}

// Returns a word of each depth. They're all rivals, so no sharing has fewer grids than this.
pub fn Families.longest_chain(self) -> List<Size> {
  var chain = List<Size>(), next = @depths.find_max_by(depth => depth)
  while next is some(word) {
    chain.push(word)
    next = @rivals[word].first_where(rival => @depths[rival] == @depths[word] - 1)
  }

  chain
}

// Returns each grid's words in the list's order, and the grids in the order of their first words.
// No word could move to a grid that has at least two fewer words and none of its rivals.
pub fn Families.share(self, grid_count: Size) -> List<List<Size>> {
  require @depths.all(depth => depth < grid_count) and grid_count <= @depths.size

  var homes = copy @depths, sizes = List.filled(grid_count, 0), is_even = false
  for home in homes { sizes[home] += 1 }
  while not is_even {
    is_even = true
    for word, rivals in @rivals {
      barred = Set.of(rivals.map(rival => homes[rival]))
      emptiest = positions(grid_count)
          .filter(grid => not barred.has(grid))
          .min_by(grid => sizes[grid])
        else panic("a word's own grid has no rival")
      if sizes[emptiest] + 2 <= sizes[homes[word]] {
        sizes[homes[word]] -= 1
        sizes[emptiest] += 1
        homes[word] = emptiest
        is_even = false
      }
    }
  }

  var groups = List.filled(grid_count, List<Size>())
  for word, home in homes { groups[home].push(word) }
  groups.sorted_by(group => group[0])
}
