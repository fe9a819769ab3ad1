import ./samples { grid_of, request_for, spot }

const request = request_for("it's, to", message: "<Qq>")

const sample = Puzzle {
  grid: grid_of("ITS/QQO/XTX"),
  answers: [spot(0, 0, :right), spot(1, 2, :up_right)],
}

test "the key has a loop from each answer's first letter to its last" {
  svg = key(sample, request)
  expect svg.count("class=\"answer\"") == 2 and svg.count("class=\"message\"") == 2
  expect svg.contains(`<text x="308" y="152">I</text>`)
    and svg.contains(`<text x="348" y="232">T</text>`)
  expect svg.contains(`"translate(308 144) rotate(0)" x="-14" y="-14" width="108.0"`)
  expect svg.contains(`"translate(348 224) rotate(-45)" x="-14" y="-14" width="84.6"`)
}

test "the sheet shows neither the answers nor the message" {
  svg = sheet(sample.grid, request)
  expect not svg.contains("class=\"answer\"") and not svg.contains("class=\"message\"")
  expect svg.count(">Q<") == 2 and key(sample, request).count(">Q<") == 4
  expect svg.contains(">&lt;<")
}

expect wrapped("A BC DEFGHI J", 4).map(line => Text.from_chars(line)) == ["A BC", "DEFG", "HI J"]
