import ./samples {
  Compound, Spelling, are_nested, expect_even, expect_shared, fewest_grids, list_of,
  list_of_compounds,
}
import ./words { parse_spelling_list }

fn shared(list: Str) -> List<Text> {
  listed = parse_spelling_list(list)
  families = Families(listed)
  families.share_evenly(families.longest_chain().size)
    .map(group => group.map(word => listed[word].spelling).join(" "))
}

expect shared("cat, dog") == ["CAT DOG"]
expect shared("hopping, hop") == ["HOPPING", "HOP"]
expect shared("stop, pots, Stop, pot's") == ["STOP", "POTS", "POT'S"]
expect shared("Maße, Masse") == ["MASSE", "MASSE"]
expect shared("cat, hat, at, bat, mat") == ["CAT HAT BAT MAT", "AT"]

// Putting each word in the first grid that takes it would need a third, for IN.
expect shared("at, pin, hating, in").size == 2

expect shared("action, fraction, red, blue, green, pink, gray, white, black, brown")
    .map(group => group.words().count())
  == [5, 5]

test "a list is shared evenly among the fewest grids, or among more" (
  spellings: [Spelling; 7],
  extra: u8,
) {
  listed = parse_spelling_list(list_of(spellings))
  families = Families(listed)
  chain = families.longest_chain()
  expect chain.size == fewest_grids(listed)
  expect chain.all(a => chain.all(b => are_nested(listed[a], listed[b])))

  count = min(chain.size + each(0, Int(extra) % 7), listed.size)
  groups = families.share_evenly(count)
  expect groups.size == count
  expect_shared(groups, listed)
  expect_even(groups, listed)
}

test "no two grids could share families of any sizes more evenly" (compounds: [Compound; 5]) {
  listed = parse_spelling_list(list_of_compounds(compounds))
  groups = Families(listed).share_evenly(each(2, 3, 4))
  expect_shared(groups, listed)
  expect_even(groups, listed)
}
