// Shares a list among grids of a size that the teacher chose, where room decides how many it takes.
// The search adds grids until the words fit, drops as many as it can, evens out the rest, and only
// then looks for crossings. An offer is one quick try at adding a word to a grid.
import random { Rng }
import ./board { Board }
import ./builder
import ./fairness { are_from_search }
import ./grid { Shape, Spot }
import ./lists
import ./packing
import ./problems { Impossible, Problem }
import ./puzzle { Part, Request }
import ./sharing { Families }
import ./watchlist { Watchlist }

// A trial of a whole sharing, and an offer of one word, get a finished puzzle's rounds divided by
// these. Many quick offers find more room than a few long ones.
const trial_effort_divisor = 5
const offer_effort_divisor = 1_000

// The search gives up on having one grid fewer after this many offers in a row that get no closer.
const patience_for_fewer = 1_000

// The same, for evening out two grids. With many grids, their pairs share the patience in all.
const patience_for_pair = 300
const patience_for_all_pairs = 8_000

// How often a word is offered to the likeliest grid once offers have begun to fail.
const likeliest_chance = 0.25

// Offers to a small grid are quick, so a search that gives up there has time to start again.
const effort_per_attempted_square = 60_000

type Search { request: read Request, families: read Families, shape: Shape, effort: Int }

// Returns at least `fewest` parts, in the order of their first words.
pub fn fit(
  request: Request,
  families: Families,
  fewest: Size,
  shape: Shape,
  effort: Int,
  edit rng: Rng,
) -> List<Part> {
  claim if fails Impossible(e) { are_from_search(e.problems, request) }

  search = Search { request, families, shape, effort }
  var parts = search.add_grids_until_all_fit(fewest, edit rng)
  while parts.size > fewest {
    fewer = search.attempt(() => search.drop_grid_by_moving_words(parts, edit rng))
      else search.drop_grid_by_sharing_anew(parts.size - 1, edit rng)
    parts = fewer else break
  }

  search.even_out(edit parts, edit rng)
  parts.sorted_by(part => part.positions[0]).map(part => search.add_crossings(part, edit rng))
}

// Returns the first improvement that's found in as many attempts as there's time for.
fn Search.attempt(self, improve: fn() -> List<Part>?) -> List<Part>? {
  for _ in 0..max(1, @effort / effort_per_attempted_square / @shape.area()) {
    if improve() is some(parts) { return parts }
  }

  none
}

// Finding enough grids

// Families aren't evened out yet, since that could add a grid.
fn Search.add_grids_until_all_fit(self, fewest: Size, edit rng: Rng) -> List<Part> {
  claim if fails Impossible(e) { are_from_search(e.problems, @request) }

  var count = fewest
  while count < @request.words.size {
    if @fit_all(@families.share_roughly(count), trial_effort_divisor, edit rng) is some(parts) {
      return parts
    }

    count += count.ceil_div(4)
  }

  @give_each_word_a_grid(edit rng)
}

// The longest word comes first, since a refusal only gives the first shortfall of the message.
fn Search.give_each_word_a_grid(self, edit rng: Rng) -> List<Part> {
  claim if fails Impossible(e) { are_from_search(e.problems, @request) }

  var parts = List<Part>(), problems = List<Problem>()
  for word in lists.positions(@request.words.size).sorted_by(word => -@letter_count([word])) {
    part = builder.build(@shape, @request, [word], @effort, edit rng) catch e {
      problems += e.problems
      continue
    }

    parts.push(part)
  }

  if not problems.is_empty() { fail Impossible { problems } }
  parts
}

// Dropping a grid

// The grid that goes is the one whose words are easiest to move, being few and short.
fn Search.drop_grid_by_moving_words(self, parts: [Part], edit rng: Rng) -> List<Part>? {
  var others = parts.sorted_by(part => part.positions.sum(word => @letter_count([word]).pow(2)))
  easiest = others.remove(0)
  capacities = List.filled(others.size, Int(@request.words.size))
  @find_homes(others, easiest.positions, capacities, patience_for_fewer, edit rng)
}

// Families that were too lopsided for this many grids may fit once they're shared evenly.
fn Search.drop_grid_by_sharing_anew(self, count: Size, edit rng: Rng) -> List<Part>? {
  groups = @families.share_evenly(count)
  if groups == @families.share_roughly(count) { return none }
  @fit_all(groups, trial_effort_divisor, edit rng)
}

// Evening out the grids

// Goes on until it has failed to even out every two grids that differ by two words or more.
fn Search.even_out(self, edit parts: List<Part>, edit rng: Rng) {
  var failed = Set<(List<Size>, List<Size>)>(), is_done = false
  while not is_done {
    is_done = true
    for larger in 0..parts.size {
      for smaller in 0..parts.size {
        if parts[larger].positions.size < parts[smaller].positions.size + 2 { continue }
        pair = (parts[larger].positions, parts[smaller].positions)
        if failed.has(pair) { continue }
        found = @attempt(
          () => @even_by_moving_a_word(parts, larger, smaller, edit rng)
            else @even_by_dividing_anew(parts, larger, smaller, edit rng)
        )
        if found is some(evened) {
          parts = evened
          is_done = false
        } else {
          _ = failed.add(pair)
        }
      }
    }
  }
}

// Takes a word from the larger grid, and lets only the smaller one grow. The word may go there
// itself, or make way for others that do.
fn Search.even_by_moving_a_word(
  self,
  parts: [Part],
  larger: Size,
  smaller: Size,
  edit rng: Rng,
) -> List<Part>? {
  giver = parts[larger]
  moved = try giver.positions
    .filter(word => not @families.rivals[word].any(rival => parts[smaller].positions.has(rival)))
    .min_by(word => @letter_count([word]))
  rest = giver.positions.filter(word => word != moved)
  var start = copy parts
  start[larger] = try @repack(giver, rest, @lengths(), 1, edit rng)
  waiting = giver.positions.filter(word => not start[larger].positions.has(word))

  var capacities = parts.map(part => Int(part.positions.size))
  capacities[larger] = rest.size
  capacities[smaller] = rest.size
  evened = try @find_homes(start, waiting, capacities, pair_patience(parts.size), edit rng)
  if unevenness(evened) < unevenness(parts) { evened } else { none }
}

// Tries more even ways to divide the two grids' words, in which whole families may change places.
// Those that share the letters best are likeliest to fit, so they come first and get most rounds.
fn Search.even_by_dividing_anew(
  self,
  parts: [Part],
  larger: Size,
  smaller: Size,
  edit rng: Rng,
) -> List<Part>? {
  patience = pair_patience(parts.size)
  divisions =
    @evener_divisions(parts[larger].positions, parts[smaller].positions, patience, edit rng)
  ranked = divisions.sorted_by(((a, b)) => max(@letter_count(a), @letter_count(b)))
  for rank, (fewer, more) in ranked {
    effort_divisor = (rank + 1) * offer_effort_divisor / patience
    pair = @fit_all([fewer, more], effort_divisor, edit rng) else continue
    var evened = copy parts
    evened[larger] = pair[0]
    evened[smaller] = pair[1]
    return evened
  }

  none
}

// Draws ways to divide two grids' words that give the smaller grid more than it has.
fn Search.evener_divisions(
  self,
  larger: [Size],
  smaller: [Size],
  draw_count: Int,
  edit rng: Rng,
) -> List<(List<Size>, List<Size>)> {
  var words = larger + smaller
  evenest_size = @families.divide(words, words.size / 2).0.size
  greatest_gain = evenest_size - smaller.size
  if greatest_gain == 0 { return [] }

  var divisions = Set<(List<Size>, List<Size>)>()
  for draw in 0..draw_count {
    // The evenest division may have no room where a less even one has. So the draws take turns to
    // aim for each size, from the evenest down to a gain of one word.
    wanted_size = evenest_size - draw % greatest_gain
    rng.shuffle(edit words)
    (fewer, more) = @families.divide(words, wanted_size)
    if fewer.size > smaller.size { _ = divisions.add((fewer, more)) }
  }

  divisions.keys()
}

fn pair_patience(grid_count: Size) -> Int {
  min(patience_for_pair, patience_for_all_pairs.ceil_div(grid_count * grid_count))
}

fn unevenness(parts: [Part]) -> Int { parts.sum(part => part.positions.size * part.positions.size) }

// Moving words between grids

// Finds homes for the waiting words, with no more in a grid than its capacity. A word may push out
// others that weigh no more than it does, which then wait in turn. It gains weight with each offer,
// so one that's hard to place comes to push out several that are easy.
fn Search.find_homes(
  self,
  take parts: List<Part>,
  take waiting: List<Size>,
  capacities: [Int],
  patience: Int,
  edit rng: Rng,
) -> List<Part>? {
  // A word gains the weight of a letter in as many offers as there are grids to try.
  var weights = @lengths().map(length => length * parts.size)
  var least_waiting = @letter_count(waiting), patience_left = patience
  while rng.choice(waiting) is some(word) {
    if patience_left == 0 { return none }

    rivals = Set.of(@families.rivals[word])
    likeliest = lists.positions(parts.size).min_by(
      i => (
        parts[i].positions.count(other => rivals.has(other)),
        parts[i].positions.size >= capacities[i],
        @letter_count(parts[i].positions),
      )
    ) else panic("there's a grid to go to")
    is_likeliest = patience_left == patience or rng.chance(likeliest_chance)
    chosen = if is_likeliest { likeliest } else { rng.below(parts.size) }
    patience_left -= 1
    edit host = parts[chosen]

    var group = host.positions.filter(other => not rivals.has(other))
    if group.size >= capacities[chosen] { _ = group.remove(rng.below(group.size)) }
    weights[word] += 1
    had = host.positions.sum(other => weights[other])
    changed = @repack(host, (group + [word]).sorted(), weights, had, edit rng) else continue

    waiting = (waiting + host.positions).filter(other => not changed.positions.has(other))
    host = changed
    if @letter_count(waiting) < least_waiting {
      least_waiting = @letter_count(waiting)
      patience_left = patience
    }
  }

  parts
}

// Packing the grids

// Returns a part for each group, from the most letters to the fewest, unless one doesn't fit.
fn Search.fit_all(self, groups: [List<Size>], effort_divisor: Int, edit rng: Rng) -> List<Part>? {
  var parts = List<Part>()
  for group in groups.sorted_by(group => -@letter_count(group)) {
    spots = @find_spots(group, Map(), @lengths(), effort_divisor, edit rng)
    if spots.has(none) { return none }
    parts.push(try @finish(group, spots, edit rng))
  }

  parts
}

// Returns the host with as much of the group as fits, unless that's no change or weighs too little.
fn Search.repack(
  self,
  host: Part,
  group: [Size],
  weights: [Int],
  min_weight: Int,
  edit rng: Rng,
) -> Part? {
  var start = Map<Size, Spot>()
  for i, word in host.positions { start[word] = host.puzzle.answers[i] }
  spots = @find_spots(group, start, weights, offer_effort_divisor, edit rng)

  kept = lists.positions(group.size).filter(i => spots[i] is not none).map(i => group[i])
  if kept == host.positions or kept.sum(word => weights[word]) < min_weight { return none }
  @finish(kept, spots.filter(spot => spot is not none), edit rng)
}

// Returns a spot for each word that found room. The search begins from those in `start`.
fn Search.find_spots(
  self,
  group: [Size],
  start: Map<Size, Spot>,
  weights: [Int],
  effort_divisor: Int,
  edit rng: Rng,
) -> List<Spot?> {
  request = @request.only(group)
  watchlist = Watchlist(request)
  var board = Board(request, watchlist, @shape)
  for i, word in group {
    if start.get(word) is some(spot) and board.spots[i] is none { _ = board.try_place(i, spot) }
  }

  rounds = packing.rounds_for(board, @effort).ceil_div(effort_divisor)
  packing.squeeze(edit board, group.map(word => weights[word]), rounds, edit rng)
  board.spots
}

// Returns none if the message or the filler can't go around these answers.
fn Search.finish(self, group: [Size], spots: [Spot?], edit rng: Rng) -> Part? {
  builder.build_around(spots, @shape, @request, group, edit rng) catch _ { return none }
}

// Looks for more crossings. The part stays as it was if the new arrangement can't be filled.
fn Search.add_crossings(self, part: Part, edit rng: Rng) -> Part {
  start = part.puzzle.answers.map(answer => some(answer))
  builder.build(@shape, @request, part.positions, @effort, edit rng, start) catch _ { return part }
}

fn Search.lengths(self) -> List<Int> { @request.words.map(word => word.letters.size) }

fn Search.letter_count(self, group: [Size]) -> Int {
  group.sum(word => @request.words[word].letters.size)
}
