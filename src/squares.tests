import ./grid { Direction }
import ./maker
import ./samples {
  Letter, Spelling, expect_rules_kept, list_of, request_for, shape_of, slight_effort,
  without_conflicts,
}

test "the square grows until the words fit" {
  request = request_for("abc, def, ghi, jkl, mno", directions: [:down_right])
  expect first_side(request) == 5
  expect maker.make(request, none, 1).grid.shape == shape_of(5, 5)
  crowded = request_for("abcd, efgh, ijkl, mnop, qrst", directions: [:down_right])
  expect first_side(crowded) == 5
  expect maker.make(crowded, none, 1).grid.shape == shape_of(6, 6)
}

// With Xs between its letters, the message holds no word, but its rows may spell one between them.
test "with no size, a message is only refused if each larger square up to 15 refuses it" (
  listed: [[Letter; 2]; 5],
  letters: [Letter; 20],
  direction: Direction,
  seed: Int,
) {
  list = list_of(listed.map(pair => Spelling([pair[0], pair[1]])))
  message = letters.map(letter => letter.name).join(each("x", ""))
  request = without_conflicts(request_for(list, "", [direction], message))
  puzzle = maker.make(request, none, seed, slight_effort) catch e {
    expect not e.problems.any(problem => problem is :crowded_out(_, _) | :message_too_long(_, _))
    for side in first_side(request)..=15 {
      shape = Shape { width: side, height: side }
      expect maker.make(request, shape, seed, slight_effort) fails Impossible { .. }
    }

    return
  }

  expect_rules_kept(puzzle, request, Text.from_chars(request.message_letters()))
}
