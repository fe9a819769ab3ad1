import ./words { parse_banned_list, parse_spelling_list }

fn nested(list: Str) -> List<Text> {
  nested_words(parse_spelling_list(list)).map(nesting => nesting.text())
}

fn banned_inside(banned: Str, list: Str) -> List<Text> {
  nested_bans(parse_banned_list(banned), parse_spelling_list(list)).map(nesting => nesting.text())
}

expect nested("cat, dog, level, a-c-t").is_empty()

expect nested("cat, scatter, rat, star")
  == ["CAT lies inside SCATTER", "RAT lies inside STAR, backwards"]

expect nested("was, saw") == ["WAS lies inside SAW, backwards", "SAW lies inside WAS, backwards"]
expect nested("its, it's") == ["ITS lies inside IT'S", "IT'S lies inside ITS"]

expect banned_inside("hello", "hell").is_empty()

expect banned_inside("hell, dog, nip", "shell, dog, spin")
  == ["HELL lies inside SHELL", "DOG lies inside DOG", "NIP lies inside SPIN, backwards"]

expect rivals(parse_spelling_list("star, dog, rat, tar, at"))
  == [[2, 3, 4], [], [0, 3, 4], [0, 2, 4], [0, 2, 3]]

test "a chain has only words that are each other's rivals" {
  listed = parse_spelling_list("star, dog, rat, tar, at")
  expect are_all_rivals([4, 0, 2, 3], listed)
  expect not are_all_rivals(each([0, 1], [0, 2, 0], [0, 5]), listed)
}
