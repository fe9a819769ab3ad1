import ./samples { grid_of, request_for, spot }

fn accepts(picture: Str, answers: [Spot], request: Request) -> Bool {
  Puzzle { grid: grid_of(picture), answers }.is_valid(request)
}

test "a word has to be at its answer, in an allowed direction" {
  expect accepts("CAT/XXX", [spot(0, 0, :right)], request_for("cat"))
  expect not accepts("CAT/XXX", [spot(0, 1, :right)], request_for("cat"))
  expect not accepts("CAT/XXX", [], request_for("cat"))
  expect not accepts("CAT/XXX", [spot(0, 0, :right)], request_for("cat", directions: [:down]))
}

test "a word doesn't wrap around an edge" {
  expect not accepts("XCA/TXX", [spot(1, 0, :right)], request_for("cat"))
}

test "a second appearance counts, even in a direction that isn't allowed" {
  request = request_for("cat", directions: [:right])
  expect not accepts(
    each("CAT/TAC/XXX", "CAT/AXX/TXX", "CAT/XAX/CXX"),
    [spot(0, 0, :right)],
    request,
  )
}

test "a palindrome or a single letter appears once" {
  expect accepts("EYE/XXI", [spot(0, 0, :right), spot(2, 1, :up)], request_for("eye, i"))
  expect not accepts("EYEYE", [spot(0, 0, :right)], request_for("eye"))
}

test "a banned word is seen in all eight directions" {
  picture = "ABC/DOE/FGH"
  expect accepts(picture, [], request_for("", banned: "ah, cd"))
  expect not accepts(
    picture,
    [],
    request_for("", banned: each("oa", "ob", "oc", "od", "oe", "of", "og", "oh")),
  )
}

test "the leftover letters have to begin with the whole message" {
  answers = [spot(1, 0, :down)]
  expect accepts("HCE/YAX/XTX", answers, request_for("cat", message: "Hey!"))
  expect not accepts(
    "HCE/YAX/XTX",
    answers,
    request_for("cat", message: each("hce", "ey", "heyxxxx")),
  )
}

test "a leftover square that's empty isn't skipped" {
  expect not accepts("CAT/H I", [spot(0, 0, :right)], request_for("cat", message: "hi"))
}

test "if accents are dropped, no square may have an accented A to Z" {
  answers = [spot(0, 0, :right)]
  picture = each("CAT/ÉXX", "CAT/XXÇ", "CAT/XỆX")
  expect accepts(picture, answers, request_for("cat"))
  expect not accepts(picture, answers, request_for("cat", accents: :dropped))
  expect accepts("CAT/ØЙΆ", answers, request_for("cat", accents: :dropped))
}

test "a square where three words meet is one crossing" {
  answers = [spot(0, 0, :right), spot(0, 0, :down), spot(0, 0, :down_right)]
  expect Puzzle { grid: grid_of("AT/NS"), answers }.crossings(request_for("at, an, as")) == 1
}
