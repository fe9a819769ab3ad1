// These tests run the real main on a simulated machine, and are about what a refusal says.
import server/scenarios { read_file, run_command, write_file }
import ./main { refused, with_tool }

// Input that can't be read

test "a list that can't be used is refused" with scenarios {
  with_tool(() => {
    expect run_command("absent") == refused(2, ["\"absent\": no such file or folder"])
    expect run_command("", input: " \n") == refused(2, ["the spelling list has no words"])
    expect run_command("", input: ['c', 'a', 'f', 0xe9])
      == refused(2, ["a list isn't plain text: save it as UTF-8"])
    expect run_command("", input: "cat, r2d2")
      == refused(2, ["\"r2d2\" isn't a word that can be spelled in letters"])
    expect run_command("", input: "1. cat\ndog\n")
      == refused(2, ["\"1. cat\" isn't a word that can be spelled in letters"])
  })
}

test "a digit is refused even as an emoji" with scenarios {
  with_tool(() => {
    expect run_command("-m 'Class 1\u{fe0f}\u{20e3}'", input: "cat, dog\n")
      == refused(2, ["the message has to be spelled in letters, with no digits"])
  })
}

// Words that are nested or won't fit

test "every word that lies inside another is named" with scenarios {
  with_tool(() => {
    write_file("rude", "darn hell")
    write_file("unkind", "fat")
    expect run_command("-b rude -b unkind", input: "star, rat, shell, father") == refused(1, [
      "RAT lies inside STAR, backwards",
      "the banned word HELL lies inside SHELL",
      "the banned word FAT lies inside FATHER",
      split_hint,
    ])
  })
}

test "two words with the same capitals are reported, and not taken for one" with scenarios {
  with_tool(() => {
    expect run_command("", input: "Maße, Masse, Fuß") == refused(1, [
      "MASSE is how two different words on the list are written in capitals",
      split_hint,
    ])
  })
}

test "a word that's nested or crowded out ends with a hint to split the list" with scenarios {
  with_tool(() => {
    hint = "try --split, which shares the words among several grids"
    expect run_command("", input: "hop, hopping\n") == refused(1, ["HOP lies inside HOPPING", hint])
    expect run_command("-s 4x1", input: "ab, cd, wxyz")
      == refused(1, ["WXYZ won't fit: no room was found for it in the 4x1 grid", hint])
    expect run_command("-s 3x1 -m Hi", input: "cat")
      == refused(1, ["the message won't fit: the 3x1 grid is 2 squares short"])
  })
}

test "a split list that's refused prints and saves nothing" with scenarios {
  with_tool(() => {
    write_file("banned.txt", "hell\n")
    expect run_command(
      "--split -b banned.txt -o sheet.svg -k key.svg",
      input: "hop, hopping, shell\n",
    ) == refused(1, ["the banned word HELL lies inside SHELL"])
    expect run_command("--split -s 8 -o sheet.svg -k key.svg", input: "cat, caterpillar\n")
      == refused(1, ["CATERPILLAR won't fit: it's too long for the 8x8 grid"])
    expect read_file("key.svg") is none and read_file("sheet.svg") is none
  })
}

// Banned words

test "every word that holds a ban is named, in the list's order" with scenarios {
  with_tool(() => {
    write_file("banned.txt", "hell\n")
    expect run_command("-b banned.txt {each("", "--split")}", input: "shell, hello, cat\n")
      == refused(1, [
        "the banned word HELL lies inside SHELL",
        "the banned word HELL lies inside HELLO",
      ])
  })
}

test "a second banned list adds to the first" with scenarios {
  with_tool(() => {
    write_file("rude.txt", "darn hell\n")
    write_file("unkind.txt", "fat\n")
    expect run_command("-b rude.txt -b unkind.txt", input: "shell, cat\n")
      == refused(1, ["the banned word HELL lies inside SHELL"])
  })
}

test "a banned word is kept out if it's typed with a modifier apostrophe" with scenarios {
  with_tool(() => {
    write_file("rude", "he\u{2bc}ll")
    expect run_command("-b rude", input: "shell")
      == refused(1, ["the banned word HE’LL lies inside SHELL"])
  })
}

// The message

test "a message that's too long is refused with the squares that it lacks" with scenarios {
  with_tool(() => {
    expect run_command("-s 3x2 -m Hello", input: "cat\n")
      == refused(1, ["the message won't fit: the 3x2 grid is 2 squares short"])
  })
}

test "a word that the message holds is named, with a hint to reword it" with scenarios {
  with_tool(() => {
    expect run_command("--split -m 'Great job'", input: "cat, dog, a\n") == refused(1, [
      "the message spells A in every arrangement that was tried",
      "try rewording the message",
    ])
  })
}

test "a message isn't said to spell a word that only its rows make" with scenarios {
  with_tool(() => {
    expect run_command("-s 2 -m Oh {each("", "--split")}", input: "no\n") == refused(1, [
      "the message couldn't be placed in any arrangement that was tried",
      "try rewording the message",
    ])
  })
}

// Accents

test "a refusal names its words with their accents" with scenarios {
  with_tool(() => {
    expect run_command("--no-accents -s 5", input: "éléphant, âne\n")
      == refused(1, ["ÉLÉPHANT won't fit: it's too long for the 5x5 grid"])
    expect run_command("--no-accents", input: "thé, mathématiques, âne, canette")
      == refused(1, ["THÉ lies inside MATHÉMATIQUES", "ÂNE lies inside CANETTE", split_hint])
  })
}

test "a banned word is kept out of a grid without accents, whichever of them had one"
    with scenarios {
  with_tool(() => {
    write_file("rude", "ano bête")
    expect run_command("-b rude", input: "año, betel").exit_code == 0
    expect run_command("--no-accents -b rude", input: "año, betel") == refused(1, [
      "the banned word ANO lies inside AÑO",
      "the banned word BÊTE lies inside BETEL",
    ])
    expect run_command("--no-accents -b rude -s 11x1 -m 'Bete, bete'", input: "ski")
      == refused(1, ["the message spells BÊTE in every arrangement that was tried", reword_hint])
  })
}
