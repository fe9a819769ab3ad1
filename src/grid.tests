// The claims only know a direction by its steps, and the teacher only by its name.
test "each direction runs the way that its name says" {
  for direction in Direction.all {
    parts = direction.label().split('-').map(part => Text(part))
    expect direction.dx
      == parts.count(part => part == "right") - parts.count(part => part == "left")
    expect direction.dy == parts.count(part => part == "down") - parts.count(part => part == "up")
  }
}

test "two directions share an axis just when they're parallel" {
  (a, b) = (each(Direction.all), each(Direction.all))
  expect (a.axis == b.axis) == (a.dx * b.dy == a.dy * b.dx)
}
