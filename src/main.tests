// These tests run the real main on a simulated machine.
import server/scenarios { CommandResult, main_host, read_file, run_command, write_file }

fn with_tool(scene: fn()) {
  scenarios.run(main, autostart: false, files: [("words", "cat\ntiger\nrabbit\n")], scene)
}

fn refused(exit_code: u8, reasons: [Str]) -> CommandResult {
  CommandResult { exit_code, stderr: reasons.map(reason => "wordsearch: {reason}\n").join("") }
}

fn spared(list: Str) -> CommandResult {
  refused(2, ["\"{list}\" may be a word list, so no picture is saved over it"])
}

test "the list comes from a file or from standard input" with scenarios {
  with_tool(() => {
    expect run_command("words").stdout.contains("RABBIT")
    expect run_command("", input: "cat, tiger, rabbit") == run_command("words")
  })
}

test "a list that was saved on Windows reads the same" with scenarios {
  with_tool(() => {
    expected = run_command("", input: "café")
    expect expected.exit_code == 0
    expect run_command("", input: "\u{feff}café\r\n") == expected
  })
}

test "a list that can't be used is refused" with scenarios {
  with_tool(() => {
    expect run_command("absent") == refused(2, ["\"absent\": no such file or folder"])
    expect run_command("", input: " \n") == refused(2, ["the spelling list has no words"])
    expect run_command("", input: ['c', 'a', 'f', 0xe9])
      == refused(2, ["a list isn't plain text: save it as UTF-8"])
    expect run_command("", input: "cat, r2d2")
      == refused(2, ["\"r2d2\" isn't a word that can be spelled in letters"])
  })
}

test "every word that lies inside another is named" with scenarios {
  with_tool(() => {
    write_file("rude", "darn hell")
    write_file("unkind", "fat")
    expect run_command("-b rude -b unkind", input: "star, rat, shell, father") == refused(1, [
      "RAT lies inside STAR, backwards",
      "the banned word HELL lies inside SHELL",
      "the banned word FAT lies inside FATHER",
      split_hint,
    ])
  })
}

test "the size and the directions are obeyed" with scenarios {
  with_tool(() => {
    expect run_command("-s 3x1 -d left", input: "cat").stdout == "T A C\n\nCAT\n\nWords run left.\n"
    expect run_command("-s 1x3 -d down", input: "cat").stdout
      == "C\nA\nT\n\nCAT\n\nWords run down.\n"
    expect run_command("words").stdout.ends_with("Words run right, down or down-right.\n")
    expect run_command("words -s 5")
      == refused(1, ["RABBIT won't fit: it's too long for the 5x5 grid"])
    expect run_command("words {each("-s 0", "-d sideways")}").exit_code == 2
  })
}

test "a seed repeats its puzzle, and another gives a new one" with scenarios {
  with_tool(() => {
    expect run_command("words --seed 7") == run_command("words --seed 7")
    expect run_command("words --seed 7") != run_command("words --seed 8")
  })
}

test "the crossings are counted on standard error" with scenarios {
  with_tool(() => {
    expect run_command("-s 3 -d right,down", input: "cat, toe").stderr
      == "2 words with 1 crossing, 3x3\n"
    expect run_command("-s 5x1", input: "cat, toe").stderr == "2 words with 0 crossings, 5x1\n"
  })
}

test "a message is hidden, or refused if it has digits" with scenarios {
  with_tool(() => {
    expect run_command("-s 3x2 -d right -m Yay!", input: "cat").stdout.contains("Y A Y\n")
    expect run_command("words -m 'Room 12'")
      == refused(2, ["the message has to be spelled in letters, with no digits"])
  })
}

test "the key and the sheet are saved, but not for a list that's refused" with scenarios {
  with_tool(() => {
    expect run_command("words -s 5 -k key.svg -o sheet.svg").exit_code == 1
    expect read_file("key.svg") is none and read_file("sheet.svg") is none

    expect run_command("words -k key.svg -o sheet.svg") == run_command("words")
    expect read_file("key.svg")?.count("class=\"answer\"") == 3
    expect read_file("sheet.svg")?.count("class=\"answer\"") == 0
    expect run_command("words -k absent/key.svg")
      == refused(3, ["\"absent/key.svg\": no such file or folder"])
  })
}

test "a picture never replaces a word list" with scenarios {
  with_tool(() => {
    write_file("rude", "darn")
    list = each("./words", "rude")
    expect run_command("words -b rude {each("-k", "-o")} {list}") == spared(list)
    expect read_file("words") == "cat\ntiger\nrabbit\n" and read_file("rude") == "darn"
  })
}

test "if the sheet and the key are given one file, it's neither changed nor made" with scenarios {
  with_tool(() => {
    earlier = each(none, "<svg lastweek/>\n")
    if earlier is some(svg) { write_file("page.svg", svg) }
    result = run_command("words -o page.svg -k {each("page.svg", "./page.svg")}")
    expect read_file("page.svg") == earlier
    expect result == refused(2, ["the key would overwrite the sheet, so neither was saved"])
  })
}

test "a key that can't be saved leaves the old sheet" with scenarios {
  with_tool(() => {
    write_file("sheet.svg", "<svg lastweek/>\n")
    expect run_command("-o sheet.svg -k missing/key.svg", input: "cat, dog\n")
      == refused(3, ["\"missing/key.svg\": no such file or folder"])
    expect read_file("sheet.svg") == "<svg lastweek/>\n"
  })
}

type Fault = failed_call(Int) | room(Int) | denied(Text)

// A run makes fewer calls to the disk than this.
const max_disk_calls = 80

test "whatever the disk refuses, both pictures are saved or neither changes" with scenarios {
  with_tool(() => {
    expect run_command("-s 3x1 -o right-sheet -k right-key", input: "cat").exit_code == 0
    for name in ["sheet", "key"] {
      if each(false, true) { write_file(name, "<svg old-{name}/>") }
    }

    earlier = (read_file("sheet"), read_file("key"))
    fault = each(
      List.filled_by(max_disk_calls + 1, count => Fault.failed_call(count))
        + List.filled_by(10, i => Fault.room(300 * i))
        + [Fault.denied("sheet"), Fault.denied("key")]
    )
    main_host().edit_disk(disk => match fault {
      :failed_call(count) => disk.failing_calls = [count]
      :room(bytes) => disk.free_bytes = bytes
      :denied(name) => disk.denied = [name]
    })

    if run_command("-s 3x1 -o sheet -k key", input: "cat").exit_code == 0 {
      expect read_file("sheet") == read_file("right-sheet")
      expect read_file("key") == read_file("right-key")
    } else {
      expect (read_file("sheet"), read_file("key")) == earlier
      expect fault != :failed_call(max_disk_calls)
    }
  })
}

test "if the disk goes on failing, so that a save can't be undone, the teacher is told"
    with scenarios {
  with_tool(() => {
    for name in ["sheet", "key"] { write_file(name, "<svg old/>") }
    count = each(0..max_disk_calls)
    main_host().edit_disk(disk => { disk.failing_calls = [count] + List.filled(1_000, 0) })
    result = run_command("-s 3x1 -o sheet -k key", input: "cat")
    if result.exit_code != 0 and ["sheet", "key"].any(name => read_file(name) != "<svg old/>") {
      expect result.stderr.contains("the sheet and the key may not match now")
    }
  })
}

test "a picture never replaces a banned list that has no words yet" with scenarios {
  with_tool(() => {
    contents = each("", "\n")
    write_file("rude", contents)
    expect run_command("words -b rude -k rude") == spared("rude")
    expect read_file("rude") == contents
  })
}

// A pipe has no name to compare, as in `cat words | wordsearch -k words`.
test "a picture never replaces the list that was piped in" with scenarios {
  with_tool(() => {
    expect run_command("{each("-k", "-o")} words", input: each("cat\ntiger\nrabbit\n", "rabbit\n"))
      == spared("words")
    expect read_file("words") == "cat\ntiger\nrabbit\n"
  })
}

test "a picture replaces an empty file or an older picture" with scenarios {
  with_tool(() => {
    write_file("empty", "\n")
    write_file("key.svg", each("", "<svg width=\"1\"/>\n"))
    for seed in 1..=2 {
      earlier = read_file("key.svg")
      expect run_command("words -b empty -k key.svg --seed {seed}").exit_code == 0
      expect read_file("key.svg") != earlier and read_file("key.svg")?.starts_with("<svg") == true
    }
  })
}

test "a picture replaces nothing else" with scenarios {
  with_tool(() => {
    contents = each("old\n", "cat\ntiger\nrabbit\nand more\n", "<", "<ul><li>cat</li></ul>")
    write_file("key.svg", contents)
    expect run_command("words -k key.svg") == spared("key.svg")
    expect read_file("key.svg") == contents
  })
}

test "a picture never replaces a list that was sorted on its way in" with scenarios {
  with_tool(() => {
    expect run_command("-k words", input: "cat\nrabbit\ntiger\n").exit_code == 2
    expect read_file("words") == "cat\ntiger\nrabbit\n"
  })
}

// The shell makes this command of `wordsearch -k week*`.
test "a picture never replaces another week's list" with scenarios {
  with_tool(() => {
    write_file("week1", "frog\npond\n")
    write_file("week2", "star\nmoon\n")
    expect run_command("-k week1 week2").exit_code == 2
    expect read_file("week1") == "frog\npond\n"
  })
}

type Animal = cat | tiger | rabbit | frog
type Separator = line | comma | number

fn list_of(animals: [Animal], separator: Separator) -> Text {
  animals
    .map(animal => match separator {
      :line => "{animal.name}\n"
      :comma => "{animal.name}, "
      :number => "1. {animal.name}\n"  // The teacher has to strip the numbers on the way in.
    })
    .join("")
}

test "a list survives any command, whether or not it's the one that was read" (
  kept: [Animal; 2],
  separator: Separator,
  piped: Animal,
) with scenarios {
  with_tool(() => {
    write_file("kept", list_of(kept, separator))
    source = each("", "words", "words -b kept")
    outputs = each("-k kept", "-o kept", "-o new.svg -k kept", "-o kept -k new.svg")
    result = run_command("{source} {outputs}", input: piped.name)
    expect read_file("kept") == list_of(kept, separator)
    expect result.exit_code == 2 and read_file("new.svg") is none
  })
}

test "two words with the same capitals are reported, and not taken for one" with scenarios {
  with_tool(() => {
    expect run_command("", input: "Maße, Masse, Fuß") == refused(1, [
      "MASSE is how two different words on the list are written in capitals",
      split_hint,
    ])
  })
}

test "a banned word is kept out if it's typed with a modifier apostrophe" with scenarios {
  with_tool(() => {
    write_file("rude", "he\u{2bc}ll")
    expect run_command("-b rude", input: "shell")
      == refused(1, ["the banned word HE’LL lies inside SHELL"])
  })
}

test "a word and its reverse get a grid each, with the bans and the whole message" with scenarios {
  with_tool(() => {
    write_file("banned.txt", "iw\nis\n")
    ending = "\n\nWords run right.\n{printout.message_hint}\n_ _ !\n"
    expect run_command("--split -d right -s 5x1 -b banned.txt -m Hi!", input: "was, saw\n")
      == CommandResult {
        stdout: "Puzzle 1 of 2\n\nW A S H I\n\nWAS{ending}\nPuzzle 2 of 2\n\nS A W H I\n\nSAW{ending}",
        stderr: "1 word with 0 crossings, 5x1\n".repeat(2),
      }
  })
}

// What's printed for grids of one row, each given as that row and its word list.
fn rows_printed(puzzles: [(Str, Str)]) -> Text {
  List
    .filled_by(
      puzzles.size,
      i => "Puzzle {i + 1} of {puzzles.size}\n\n{puzzles[i].0}\n\n{puzzles[i].1}\n\nWords run right.\n",
    )
    .join("\n")
}

test "a repeated word still counts once when a list is split" with scenarios {
  with_tool(() => {
    expect run_command("--split -d right -s 4x1", input: "stop, pots, Stop, pot's\n").stdout
      == rows_printed([("S T O P", "STOP"), ("P O T S", "POTS"), ("P O T S", "POT'S")])
  })
}

test "if one grid will do, splitting changes nothing" with scenarios {
  with_tool(() => {
    expect run_command("--split -d right -s 4x1", input: "noon\n").stdout
      == "N O O N\n\nNOON\n\nWords run right.\n"
    command = "words -m Hi --seed 5 {each("", "-s 6")}"
    expect run_command("{command} --split -o a.svg -k b.svg")
      == run_command("{command} -o c.svg -k d.svg")
    expect read_file("a.svg") is some(sheet) and read_file("c.svg") == sheet
    expect read_file("b.svg") is some(key) and read_file("d.svg") == key
  })
}

test "a split list that's refused prints and saves nothing" with scenarios {
  with_tool(() => {
    write_file("banned.txt", "hell\n")
    expect run_command(
      "--split -b banned.txt -o sheet.svg -k key.svg",
      input: "hop, hopping, shell\n",
    ) == refused(1, ["the banned word HELL lies inside SHELL"])
    expect run_command("--split -s 8 -o sheet.svg -k key.svg", input: "cat, caterpillar\n")
      == refused(1, ["CATERPILLAR won't fit: it's too long for the 8x8 grid"])
    expect read_file("key.svg") is none and read_file("sheet.svg") is none
  })
}

test "a word that's nested or crowded out ends with a hint to split the list" with scenarios {
  with_tool(() => {
    hint = "try --split, which shares the words among several grids"
    expect run_command("", input: "hop, hopping\n") == refused(1, ["HOP lies inside HOPPING", hint])
    expect run_command("-s 4x1", input: "ab, cd, wxyz")
      == refused(1, ["WXYZ won't fit: no room was found for it in the 4x1 grid", hint])
    expect run_command("-s 3x1 -m Hi", input: "cat")
      == refused(1, ["the message won't fit: the 3x1 grid is 2 squares short"])
  })
}

test "a grid is added for words that have no room" with scenarios {
  with_tool(() => {
    expect run_command("--split -d right -s 3x1", input: "pig, cat, hen\n").stdout
      == rows_printed([("P I G", "PIG"), ("C A T", "CAT"), ("H E N", "HEN")])
  })
}

test "a word joins the grid that has room for it" with scenarios {
  with_tool(() => {
    write_file("banned.txt", "gh\n")
    result = run_command(
      "--split -d right -s 7x1 -b banned.txt -o sheet.svg -k key.svg",
      input: "hop\nhopping\nfrog\n",
    )
    expect result == CommandResult {
      stdout: rows_printed([("H O P F R O G", "HOP   FROG"), ("H O P P I N G", "HOPPING")]),
      stderr: "2 words with 0 crossings, 7x1\n1 word with 0 crossings, 7x1\n",
    }

    expect read_file("key.svg")?.count("class=\"answer\"") == 3
    expect read_file("sheet.svg")?.contains("Puzzle 2 of 2") == true
  })
}

fn row_printed(row: Str, list: Str) -> Text { "{row}\n\n{list}\n\nWords run right.\n" }

test "accents stay out of the grid if asked, and stay in the word list" with scenarios {
  with_tool(() => {
    write_file("list.txt", "leçon\n")
    expect run_command("list.txt --no-accents -d right -s 5x1 -o sheet.svg -k key.svg")
      == CommandResult {
        stdout: row_printed("L E C O N", "LEÇON"),
        stderr: "1 word with 0 crossings, 5x1\n",
      }

    for name in ["sheet.svg", "key.svg"] {
      expect read_file(name) is some(svg)
        and svg.contains(">C</text>")
        and not svg.contains(">Ç<")
        and svg.contains(">LEÇON</text>")
    }

    expect run_command("-d right -s 5x1", input: "leçon\n").stdout
      == row_printed("L E Ç O N", "LEÇON")
    expect run_command("--no-accents -d right -s 4x1", input: "vie\u{323}\u{302}t\n").stdout
      == row_printed("V I E T", "VIỆT")
  })
}

test "without accents, É shares a square with E" with scenarios {
  with_tool(() => {
    expect run_command("--no-accents -d right -s 6x1", input: "café, eau\n").stdout
      == row_printed("C A F E A U", "CAFÉ  EAU")
  })
}

test "the message loses its accents in the grid, and keeps them on the key" with scenarios {
  with_tool(() => {
    write_file("banned.txt", "os\nsn\n")
    expect run_command(
      "--no-accents -d right -s 6x1 -b banned.txt -m ¡Sí! -k key.svg",
      input: "niño\n",
    ).stdout == row_printed("S I N I N O", "NIÑO") + "{printout.message_hint}\n¡ _ _ !\n"
    expect read_file("key.svg")?.count(">Í<") == 1
  })
}

test "every grid of a split list loses its accents, but only from A to Z" with scenarios {
  with_tool(() => {
    expect run_command("--no-accents --split -d right -s 4x1", input: "łódź, cœur, край\n").stdout
      == rows_printed([("Ł O D Z", "ŁÓDŹ"), ("C Œ U R", "CŒUR"), ("К Р А Й", "КРАЙ")])
  })
}

test "a refusal names its words with their accents" with scenarios {
  with_tool(() => {
    expect run_command("--no-accents -s 5", input: "éléphant, âne\n")
      == refused(1, ["ÉLÉPHANT won't fit: it's too long for the 5x5 grid"])
    expect run_command("--no-accents", input: "thé, mathématiques, âne, canette")
      == refused(1, ["THÉ lies inside MATHÉMATIQUES", "ÂNE lies inside CANETTE", split_hint])
  })
}

test "words that differ only in their accents can't share a grid without them" with scenarios {
  with_tool(() => {
    expect run_command("--no-accents", input: "côte, côté")
      == refused(1, ["CÔTE lies inside CÔTÉ", "CÔTÉ lies inside CÔTE", split_hint])
    expect run_command("--no-accents --split -d right -s 4x1", input: "côte, côté").stdout
      == rows_printed([("C O T E", "CÔTE"), ("C O T E", "CÔTÉ")])
  })
}

test "a banned word is kept out of a grid without accents, whichever of them had one"
    with scenarios {
  with_tool(() => {
    write_file("rude", "ano bête")
    expect run_command("-b rude", input: "año, betel").exit_code == 0
    expect run_command("--no-accents -b rude", input: "año, betel") == refused(1, [
      "the banned word ANO lies inside AÑO",
      "the banned word BÊTE lies inside BETEL",
    ])
    expect run_command("--no-accents -b rude -s 11x1 -m 'Bete, bete'", input: "ski")
      == refused(1, ["the message spells BÊTE in every arrangement that was tried", reword_hint])
  })
}

// Returns how many words each grid has, by the summaries on standard error.
fn word_counts(result: CommandResult) -> List<Int> {
  expect result.exit_code == 0
  result.stderr.lines().filter_map(line => line.cut(' ').0.to_int())
}

test "word families are shared evenly, with or without a size" with scenarios {
  with_tool(() => {
    result = run_command(
      "--split {each("", "--size 15")}",
      input: "jump, jumps, jumped, jumping, walk, walks, walked, walking",
    )
    expect word_counts(result) == [4, 4]
    printed = result.stdout.words().list().join(" ")
    expect printed.contains("JUMP WALKS WALKED WALKING")
    expect printed.contains("JUMPS JUMPED JUMPING WALK")
  })
}

test "whole families change places, in grids with no square to spare" with scenarios {
  with_tool(() => {
    write_file("banned.txt", "gc\ntc\ngh\ngp\n")
    row = "C A R P E T H O T D O G"
    expect run_command(
      "--split -d right -s 12x1 -b banned.txt",
      input: "carpet, car, pet, hotdog, hot, dog\n",
    ).stdout == rows_printed([(row, "CARPET  HOT     DOG"), (row, "CAR     PET     HOTDOG")])
  })
}

// With seed 2, the first search of every square gets stuck.
test "with no size, a message that fits a larger square gets its puzzle" with scenarios {
  set_time_limit(120s)
  with_tool(() => {
    command = "-m 'Well done, see you next week' --seed {each(0, 1, 2)}"
    expect word_counts(run_command(command, input: "no, go, so, me, we, be")) == [6]
  })
}

test "so does one whose list is split, and it adds no grid" with scenarios {
  with_tool(() => {
    command = "--split -m 'Have a great weekend'"
    expect word_counts(run_command(command, input: "at, cat, hat, mat, sat, bat")) == [1, 5]
  })
}

test "a message isn't said to spell a word that only its rows make" with scenarios {
  with_tool(() => {
    expect run_command("-s 2 -m Oh {each("", "--split")}", input: "no\n") == refused(1, [
      "the message couldn't be placed in any arrangement that was tried",
      "try rewording the message",
    ])
  })
}

test "a word that the message holds is named, with a hint to reword it" with scenarios {
  with_tool(() => {
    expect run_command("--split -m 'Great job'", input: "cat, dog, a\n") == refused(1, [
      "the message spells A in every arrangement that was tried",
      "try rewording the message",
    ])
  })
}

test "an emoji of several characters takes no blank, and is shown whole" with scenarios {
  with_tool(() => {
    write_file("banned.txt", "iw\nis\n")
    (first, second) = each(("❤\u{fe0f}", "👩\u{200d}🏫"), ("☀\u{fe0f}", "👍🏽"))
    expect run_command(
      "-d right -s 5x1 -b banned.txt -m 'Hi {first} {second}' -o sheet.svg -k key.svg",
      input: "was\n",
    ).stdout
      == row_printed("W A S H I", "WAS") + "{printout.message_hint}\n_ _   {first}   {second}\n"
    for name in ["sheet.svg", "key.svg"] {
      expect read_file(name) is some(svg)
        and svg.contains(">{first}<")
        and svg.contains(">{second}<")
    }
  })
}

test "a digit is refused even as an emoji" with scenarios {
  with_tool(() => {
    expect run_command("-m 'Class 1\u{fe0f}\u{20e3}'", input: "cat, dog\n")
      == refused(2, ["the message has to be spelled in letters, with no digits"])
  })
}

test "every word that holds a ban is named, in the list's order" with scenarios {
  with_tool(() => {
    write_file("banned.txt", "hell\n")
    expect run_command("-b banned.txt {each("", "--split")}", input: "shell, hello, cat\n")
      == refused(1, [
        "the banned word HELL lies inside SHELL",
        "the banned word HELL lies inside HELLO",
      ])
  })
}
