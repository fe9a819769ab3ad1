// Finds the words that no arrangement could satisfy, before any is tried.
import ./words { Word }

// Wherever `outer` is put, `inner` reads there too.
pub data Nesting { inner: Word, outer: Word }

pub fn Nesting.text(self) -> Text {
  manner = if has_run(@outer.letters, @inner.letters) { "" } else { ", backwards" }
  "{@inner.spelling} lies inside {@outer.spelling}{manner}"
}

// Returns each listed word that lies inside another.
pub fn nested_words(listed: [Word]) -> List<Nesting> {
  claim every nesting in result { lies_inside(nesting.inner, nesting.outer) }
  claim every nesting in result {
    any i, inner in listed {
      any j, outer in listed { i != j and nesting == Nesting { inner, outer } }
    }
  }

  claim every i, inner in listed {
    every j, outer in listed {
      if i != j and lies_inside(inner, outer) {
        any nesting in result { nesting.inner == inner }
      }
    }
  }

  var found = List<Nesting>()
  for at, inner in listed {
    if find_outer(inner, listed, at) is some(outer) {
      found.push(Nesting { inner, outer: listed[outer] })
    }
  }

  found
}

// Returns each banned word with every listed word that it lies inside.
pub fn nested_bans(banned: [Word], listed: [Word]) -> List<Nesting> {
  claim every nesting in result { lies_inside(nesting.inner, nesting.outer) }
  claim every nesting in result { banned.has(nesting.inner) and listed.has(nesting.outer) }
  claim every inner in banned {
    every outer in listed {
      if lies_inside(inner, outer) { result.has(Nesting { inner, outer }) }
    }
  }

  var found = List<Nesting>()
  for inner in banned {
    for outer in listed {
      if is_inside(inner, outer) { found.push(Nesting { inner, outer }) }
    }
  }

  found
}

// Returns, for each listed word, the positions of those that it can't share a grid with.
pub fn rivals(listed: [Word]) -> List<List<Size>> {
  var found = List.filled(listed.size, List<Size>())
  for i, word in listed {
    for j, other in listed[..i] {
      (inner, outer) = if word.letters.size < other.letters.size { (i, j) } else { (j, i) }
      if is_inside(listed[inner], listed[outer]) {
        found[i].push(j)
        found[j].push(i)
      }
    }
  }

  found
}

// Whether no two of the words at these positions could share a grid.
pub fn are_all_rivals(positions: [Size], listed: [Word]) -> Bool {
  claim if result { is_chain(positions, listed) }

  for i, position in positions {
    invariant is_chain(positions[..i], listed)

    word = listed.get(position) else return false
    for earlier in positions[..i] {
      if earlier == position or not are_nested(word, listed[earlier]) { return false }
    }
  }

  true
}

pub spec fn is_chain(positions: [Size], listed: [Word]) -> Bool {
  (every position in positions { position < listed.size }) and every i, a in positions {
    every j, b in positions {
      i == j
        or (a != b and (lies_inside(listed[a], listed[b]) or lies_inside(listed[b], listed[a])))
    }
  }
}

fn are_nested(a: Word, b: Word) -> Bool {
  claim result == (lies_inside(a, b) or lies_inside(b, a))

  is_inside(a, b) or is_inside(b, a)
}

// Whether `inner` reads in `outer`, forwards or backwards. Every pair of words is tried, so this
// makes no reversed copy.
pub fn is_inside(inner: Word, outer: Word) -> Bool {
  claim result == lies_inside(inner, outer)

  (first, length) = (inner.letters[0], inner.letters.size)
  for at in 0..outer.letters.size - length + 1 {
    run = outer.letters[at..at + length]

    // Nearly every run is ruled out by its ends, which is quicker than comparing all of it.
    if run[0] == first and run == inner.letters { return true }
    if run[length - 1] == first and is_reverse(run, inner.letters) { return true }
  }

  false
}

// Returns the position of a word that holds `inner`, other than the one at `skipped`.
fn find_outer(inner: Word, listed: [Word], skipped: Int) -> Size? {
  claim if result is some(at) {
    at < listed.size and at != skipped and lies_inside(inner, listed[at])
  }

  claim if result is none {
    every at, outer in listed { at == skipped or not lies_inside(inner, outer) }
  }

  for at, outer in listed {
    if at != skipped and is_inside(inner, outer) { return at }
  }

  none
}

fn has_run(letters: [Char], run: [Char]) -> Bool {
  claim result == is_run(letters, run)

  for at in 0..letters.size - run.size + 1 {
    if letters[at..at + run.size] == run { return true }
  }

  false
}

fn is_reverse(a: [Char], b: [Char]) -> Bool {
  require a.size == b.size
  claim result == (a == b.reversed())

  for i, letter in a {
    if letter != b[b.size - 1 - i] { return false }
  }

  true
}

pub spec fn lies_inside(inner: Word, outer: Word) -> Bool {
  is_run(outer.letters, inner.letters) or is_run(outer.letters, inner.letters.reversed())
}

spec fn is_run(letters: [Char], run: [Char]) -> Bool {
  any at in 0..=letters.size - run.size { letters[at..at + run.size] == run }
}
