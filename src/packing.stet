// Packs the words by simulated annealing. Each round lifts a few words and puts them back where
// they cross the most. A round that loses crossings is sometimes kept, and less often as time goes
// on, so that the search can leave an arrangement that no small change improves.
import random { Rng }
import ./board { Board }
import ./grid { Spot, Square }
import ./lists

// A round takes longer as the list grows, so the rounds are this effort divided by its letters.
pub const usual_effort = 6_000_000
const max_rounds_per_word = 3_000
const max_lifted = 7
const max_retried = 2
const stray_chance = 0.1
const interruption_chance = 0.1
const first_temperature = 1.3
const last_temperature = 0.3

// Fewer faults always make a better score, and the merit only decides between equal ones.
data Score<Faults> { faults: Faults, merit: F64 }

fn Score.beats<Faults: Ordered + Equal>(self, other: Score<Faults>) -> Bool {
  if @faults != other.faults { @faults < other.faults } else { @merit > other.merit }
}

// No number of crossings makes up for a fault.
fn Score.may_follow<Faults: Ordered + Equal>(
  self,
  current: Score<Faults>,
  temperature: F64,
  edit rng: Rng,
) -> Bool {
  if @faults != current.faults { return @faults < current.faults }
  @merit >= current.merit or rng.chance(((@merit - current.merit) / temperature).exp())
}

// Both kinds of faults are compared field by field, so the worst comes first. The lacking squares
// and the clashes are the message's.
data PackFaults { missing_words: Int = 0, lacking_squares: Int = 0, clashes: Int = 0 }
data SqueezeFaults { lacking_squares: Int = 0, clashes: Int = 0, missing_weight: Int = 0 }

PackFaults is Ordered
SqueezeFaults is Ordered

// Leaves the best arrangement that was found on the board, which may lack some of the words.
pub fn pack(edit board: Board, effort: Int, edit rng: Rng) {
  place_longest_first(edit board, edit rng)
  rounds = rounds_for(board, effort)
  var current = pack_score(edit board), best = current, best_spots = board.spots
  for round in 0..rounds {
    earlier = copy board.spots
    rearrange(edit board, edit rng)
    score = pack_score(edit board)
    temperature =
      first_temperature + (last_temperature - first_temperature) * F64(round) / F64(rounds)
    if not score.may_follow(current, temperature, edit rng) {
      board.restore(earlier)
      continue
    }

    current = score
    if score.beats(best) {
      best = score
      best_spots = board.spots
    }
  }

  board.restore(best_spots)
}

// The merit is the crossings, less a fraction of one if the message can be read without solving.
fn pack_score(edit board: Board) -> Score<PackFaults> {
  fit = board.try_message()
  exposure = F64(fit.longest_run) / F64(board.request.message_letters().size + 1)
  Score {
    faults: PackFaults {
      missing_words: board.spots.count(spot => spot is none),
      lacking_squares: fit.lacking_squares,
      clashes: fit.clashes.size,
    },
    merit: F64(board.crossings) - exposure,
  }
}

// Like `pack`, but this only looks for room, and stops as soon as everything fits. The message
// comes first, and then the words that weigh the most.
pub fn squeeze(edit board: Board, weights: [Int], rounds: Int, edit rng: Rng) {
  place_longest_first(edit board, edit rng)
  clear_room_for_message(edit board, edit rng)
  var current = squeeze_score(edit board, weights)
  for _ in 0..rounds {
    if current.faults == SqueezeFaults {} { return }
    earlier = copy board.spots
    rearrange(edit board, edit rng)
    clear_room_for_message(edit board, edit rng)
    score = squeeze_score(edit board, weights)
    if score.may_follow(current, last_temperature, edit rng) {
      current = score
    } else {
      board.restore(earlier)
    }
  }
}

// The merit is the squares that are left.
fn squeeze_score(edit board: Board, weights: [Int]) -> Score<SqueezeFaults> {
  fit = board.try_message()
  Score {
    faults: SqueezeFaults {
      lacking_squares: fit.lacking_squares,
      clashes: fit.clashes.size,
      missing_weight: board.missing_words().sum(word => weights[word]),
    },
    merit: F64(board.grid.gap_count()),
  }
}

fn clear_room_for_message(edit board: Board, edit rng: Rng) {
  needed = board.request.message_letters().size
  if board.grid.gap_count() >= needed { return }
  for word in rng.sample(lists.positions(board.spots.size), board.spots.size) {
    board.lift([word])
    if board.grid.gap_count() >= needed { return }
  }
}

pub fn rounds_for(board: Board, effort: Int) -> Int {
  letter_count = board.request.letter_count() + board.request.message_letters().size
  min(effort / letter_count, max_rounds_per_word * board.spots.size)
}

fn place_longest_first(edit board: Board, edit rng: Rng) {
  for word in board.missing_words().sorted_by(word => -board.letters(word).size) {
    place_well(edit board, word, edit rng)
  }
}

fn rearrange(edit board: Board, edit rng: Rng) {
  var words = rng.sample(board.missing_words(), max_retried)
  for _ in 0..=rng.below(max_lifted) { words.push_unique(rng.below(board.spots.size)) }
  board.lift(words)
  rng.shuffle(edit words)

  // Always taking the best crossing would never reach some arrangements that a tight grid needs.
  if rng.chance(stray_chance) { place_anywhere(edit board, words[0], edit rng) }
  if rng.chance(interruption_chance) { interrupt_message(edit board, words[0], edit rng) }
  for word in words { place_well(edit board, word, edit rng) }
}

// Places a word that's missing where it crosses the most, or failing that, wherever it fits.
fn place_well(edit board: Board, word: Size, edit rng: Rng) {
  if board.spots[word] is not none { return }

  var candidates = List<Candidate>()
  for other, answer in board.spots {
    some(spot) = answer else continue
    for offset, letter in board.letters(other) {
      for own_offset, own_letter in board.letters(word) {
        if own_letter == letter {
          add_candidates(board, word, own_offset, spot.square(offset), edit candidates)
        }
      }
    }
  }

  place_at_best(edit board, word, candidates, edit rng)
  place_anywhere(edit board, word, edit rng)
}

// Places a word that's missing across the message's squares, to break up what they spell.
fn interrupt_message(edit board: Board, word: Size, edit rng: Rng) {
  if board.spots[word] is not none { return }
  square = rng.choice(board.grid.gaps(board.request.message_letters().size)) else return

  var candidates = List<Candidate>()
  for offset in 0..board.letters(word).size {
    add_candidates(board, word, offset, square, edit candidates)
  }

  place_at_best(edit board, word, candidates, edit rng)
}

data Candidate { spot: Spot, gain: Size }

// Adds each spot with room for the word that puts the letter at `offset` on the square.
fn add_candidates(
  board: Board,
  word: Size,
  offset: Int,
  square: Square,
  edit candidates: List<Candidate>,
) {
  for direction in board.request.directions {
    spot = Spot { start: square.step(direction, -offset), direction }
    if board.gain(word, spot) is some(gain) { candidates.push(Candidate { spot, gain }) }
  }
}

fn place_at_best(edit board: Board, word: Size, take candidates: List<Candidate>, edit rng: Rng) {
  rng.shuffle(edit candidates)  // This breaks ties.
  while candidates.find_max_by(candidate => candidate.gain) is some(best) {
    if board.try_place(word, candidates.swap_remove(best).spot) { return }
  }
}

// Tries every spot for a word that's missing, starting from a random one.
fn place_anywhere(edit board: Board, word: Size, edit rng: Rng) {
  if board.spots[word] is not none { return }

  shape = board.grid.shape
  first = rng.below(shape.area())
  directions = rng.sample(board.request.directions, board.request.directions.size)
  for count in 0..shape.area() {
    start = shape.square((first + count) % shape.area())
    for direction in directions {
      spot = Spot { start, direction }
      if board.gain(word, spot) is not none and board.try_place(word, spot) { return }
    }
  }
}
