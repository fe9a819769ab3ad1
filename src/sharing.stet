// Shares a list among grids so that no word meets a rival, which is a word that it lies inside or
// that lies inside it. Words are known by their positions in the list, and room isn't considered.
import ./conflicts
import ./lists
import ./words { Word }

// A word's depth is the most words that nest inside it, each inside the next. Rivals never have the
// same depth, so a grid for each depth is enough.
pub type Families { pub readonly rivals: List<List<Size>>, depths: List<Size> }

pub fn Families.new(listed: [Word]) -> Families {
  rivals = conflicts.rivals(listed)
  var depths = List<Size?>.filled(listed.size, none)
  for word in lists.positions(listed.size).sorted_by(word => listed[word].letters.size) {
    depths[word] =
      rivals[word].filter_map(rival => depths[rival]).map(depth => depth + 1).max() else 0
  }

  Families { rivals, depths: depths.map(depth => depth else panic("every word was visited")) }
}

// Returns a word of each depth. They're all rivals, so no sharing has fewer grids than this.
pub fn Families.longest_chain(self) -> List<Size> {
  var chain = List<Size>(), next = @depths.find_max_by(depth => depth)
  while next is some(word) {
    chain.push(word)
    next = @rivals[word].first_where(rival => @depths[rival] == @depths[word] - 1)
  }

  chain
}

// Returns each grid's words in the list's order, and the grids in the order of their first words.
// No two grids could share their words more evenly.
pub fn Families.share_evenly(self, grid_count: Size) -> List<List<Size>> {
  var groups = @share_roughly(grid_count), is_even = false
  while not is_even {
    is_even = true
    for larger in 0..grid_count {
      for smaller in 0..grid_count {
        if groups[larger].size < groups[smaller].size + 2 { continue }
        words = (groups[larger] + groups[smaller]).sorted()
        (fewer, more) = @divide(words, words.size / 2)
        if fewer.size > groups[smaller].size {
          groups[smaller] = fewer
          groups[larger] = more
          is_even = false
        }
      }
    }
  }

  groups.sorted_by(group => group[0])
}

// Like `share_evenly`, but only as even as moving one word at a time can make it.
pub fn Families.share_roughly(self, grid_count: Size) -> List<List<Size>> {
  require @depths.all(depth => depth < grid_count) and grid_count <= @depths.size

  var homes = copy @depths, sizes = List.filled(grid_count, 0), is_even = false
  for home in homes { sizes[home] += 1 }
  while not is_even {
    is_even = true
    for word, rivals in @rivals {
      barred = Set.of(rivals.map(rival => homes[rival]))
      emptiest = lists.positions(grid_count)
          .filter(grid => not barred.has(grid))
          .min_by(grid => sizes[grid])
        else panic("a word's own grid has no rival")
      if sizes[emptiest] + 2 <= sizes[homes[word]] {
        sizes[homes[word]] -= 1
        sizes[emptiest] += 1
        homes[word] = emptiest
        is_even = false
      }
    }
  }

  var groups = List.filled(grid_count, List<Size>())
  for word, home in homes { groups[home].push(word) }
  groups.sorted_by(group => group[0])
}

// Divides two grids' words between them afresh, so that the first gets as many as it can without
// going over the limit. One of the two has to be within it already. Where there are several ways,
// the order of `words` decides.
pub fn Families.divide(self, words: [Size], limit: Size) -> (List<Size>, List<Size>) {
  clusters = @clusters(words)
  spare = Size(limit - clusters.sum(cluster => cluster.fewer.size))

  // The first grid starts with each cluster's smaller side, and gains words by swapping sides.
  // For each gain that's possible, this has the last of the clusters whose swaps add up to it.
  var last_swaps = List<Size?>.filled(spare + 1, none)
  for i, cluster in clusters {
    for gain in reverse max(cluster.gap(), 1)..spare + 1 {
      rest = gain - cluster.gap()
      if last_swaps[gain] is none and (rest == 0 or last_swaps[rest] is not none) {
        last_swaps[gain] = i
      }
    }
  }

  var swapped = Set<Size>(), wanted = last_swaps.find_last_where(last => last is not none) else 0
  while last_swaps[wanted] is some(i) {
    _ = swapped.add(i)
    wanted -= clusters[i].gap()
  }

  var first = List<Size>(), second = List<Size>()
  for i, cluster in clusters {
    first += if swapped.has(i) { cluster.more } else { cluster.fewer }
    second += if swapped.has(i) { cluster.fewer } else { cluster.more }
  }

  (first.sorted(), second.sorted())
}

// Words of two grids that are linked by rivalries, by the grids that they're in. If one of them
// changes grids, they all have to.
data Cluster { fewer: List<Size>, more: List<Size> }

fn Cluster.gap(self) -> Int { @more.size - @fewer.size }

fn Families.clusters(self, words: [Size]) -> List<Cluster> {
  var clusters = List<Cluster>(), unvisited = Set.of(words)
  for start in words {
    if not unvisited.has(start) { continue }
    var sides: [List<Size>; 2] = [[], []], pending: List<(Size, Int)> = [(start, 0)]
    while pending.pop() is some((word, side)) {
      if not unvisited.swap_remove(word) { continue }
      sides[side].push(word)
      for rival in @rivals[word] { pending.push((rival, 1 - side)) }
    }

    sides.sort_by(side => side.size)
    clusters.push(Cluster { fewer: sides[0], more: sides[1] })
  }

  clusters
}
