// Shares a list among grids of a size that the teacher chose, where room decides how many it takes.
import random { Rng }
import ./board { Board }
import ./grid { Shape, Spot }
import ./maker { Impossible, Problem }
import ./packing
import ./puzzle { Part, Request }
import ./sharing { Families }
import ./watchlist { Watchlist }

// A trial of whether some words fit gets this percentage of the rounds that a finished puzzle does.
const fresh_trial_percent = 20

type Search { request: read Request, families: read Families, shape: Shape, effort: Int }

// Returns at least `fewest` parts, in the order of their first words.
pub fn fit(
  request: Request,
  families: Families,
  fewest: Size,
  shape: Shape,
  effort: Int,
  edit rng: Rng,
) -> List<Part> {
  search = Search { request, families, shape, effort }
  parts = search.enough_parts(fewest, edit rng)
  parts.sorted_by(part => part.positions[0]).map(part => search.polished(part, edit rng))
}

// Shares the words evenly among more and more grids, until they all fit.
fn Search.enough_parts(self, fewest: Size, edit rng: Rng) -> List<Part> {
  var count = fewest
  while count < @request.words.size {
    if @fit_all(@families.share(count), edit rng) is some(parts) { return parts }
    count += count.ceil_div(4)
  }

  @each_alone(edit rng)
}

fn Search.fit_all(self, groups: [List<Size>], edit rng: Rng) -> List<Part>? {
  var parts = List<Part>()
  for group in groups.sorted_by(group => -@letter_count(group)) {
    spots = @squeezed(group, Map(), @lengths(), fresh_trial_percent, edit rng)
    if spots.has(none) { return none }
    parts.push(try @finished(group, spots, edit rng))
  }

  parts
}

// If the message is too long, it lacks the most squares beside the longest word, so only that
// shortfall is given.
fn Search.each_alone(self, edit rng: Rng) -> List<Part> {
  var parts = List<Part>(), problems = List<Problem>()
  for word in sharing.positions(@request.words.size).sorted_by(word => -@letter_count([word])) {
    part = maker.make_in(@shape, @request, [word], @effort, edit rng) catch e {
      for problem in e.problems {
        if problem is :message_too_long(_, _) and not problems.is_empty() { continue }
        _ = problems.push_unique(problem)
      }

      continue
    }

    parts.push(part)
  }

  if not problems.is_empty() { fail Impossible { problems } }
  parts
}

// Returns a spot for each word that found room. The search begins from those in `start`.
fn Search.squeezed(
  self,
  group: [Size],
  start: Map<Size, Spot>,
  weights: [Int],
  percent: Int,
  edit rng: Rng,
) -> List<Spot?> {
  request = @request.only(group)
  watchlist = Watchlist(request)
  var board = Board(request, watchlist, @shape)
  for i, word in group {
    if start.get(word) is some(spot) and board.spots[i] is none { _ = board.try_place(i, spot) }
  }

  rounds = packing.rounds_for(board, @effort) * percent / 100
  packing.squeeze(edit board, group.map(word => weights[word]), rounds, edit rng)
  board.spots
}

// Returns none if the message or the filler can't go around these answers.
fn Search.finished(self, group: [Size], spots: [Spot?], edit rng: Rng) -> Part? {
  maker.make_in(@shape, @request, group, 0, edit rng, start: spots) catch _ { return none }
}

// Looks for more crossings. The part stays as it was if the new arrangement can't be filled.
fn Search.polished(self, part: Part, edit rng: Rng) -> Part {
  start = part.puzzle.answers.map(answer => some(answer))
  maker.make_in(@shape, @request, part.positions, @effort, edit rng, start) catch _ { return part }
}

fn Search.lengths(self) -> List<Int> { @request.words.map(word => word.letters.size) }

fn Search.letter_count(self, group: [Size]) -> Int {
  group.sum(word => @request.words[word].letters.size)
}
