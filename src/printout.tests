import ./samples { grid_of, request_for, spot }

test "the grid comes first, and then the words as they're spelled" {
  puzzle = Puzzle { grid: grid_of("CAFÉ/ITSA"), answers: [spot(0, 0, :right), spot(0, 1, :right)] }
  expect text(puzzle, request_for("café, it's")) == "C A F É\nI T S A\n\nCAFÉ  IT'S\n"
}

expect in_columns(["A", "BBB", "CC"], 10) == ["A    BBB", "CC"]
expect in_columns(["LONGEST", "A"], 4) == ["LONGEST", "A"]
