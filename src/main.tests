// These tests run the real main on a simulated machine, and are about the puzzles that it makes.
// Those in refusal.tests and saving.tests run it in the same way.
import server/scenarios { CommandResult, read_file, run_command, write_file }
import ./refusal { split_hint }

pub fn with_tool(scene: fn()) {
  scenarios.run(main, autostart: false, files: [("words", "cat\ntiger\nrabbit\n")], scene)
}

pub fn refused(exit_code: u8, reasons: [Str]) -> CommandResult {
  CommandResult { exit_code, stderr: reasons.map(reason => "wordsearch: {reason}\n").join("") }
}

// What's printed for grids of one row, each given as that row and its word list.
fn rows_printed(puzzles: [(Str, Str)]) -> Text {
  var texts = List<Text>()
  for i, (row, list) in puzzles {
    label = if puzzles.size == 1 { "" } else { "Puzzle {i + 1} of {puzzles.size}\n\n" }
    texts.push("{label}{row}\n\n{list}\n\nWords run right.\n")
  }

  texts.join("\n")
}

// Returns how many words each grid has, by the summaries on standard error.
fn word_counts(result: CommandResult) -> List<Int> {
  expect result.exit_code == 0
  result.stderr.lines().filter_map(line => line.cut(' ').0.to_int())
}

// Reading the lists

test "the list comes from a file or from standard input" with scenarios {
  with_tool(() => {
    expect run_command("words").stdout.contains("RABBIT")
    expect run_command("", input: "cat, tiger, rabbit") == run_command("words")
  })
}

test "a list that was saved on Windows reads the same" with scenarios {
  with_tool(() => {
    expected = run_command("", input: "café")
    expect expected.exit_code == 0
    expect run_command("", input: "\u{feff}café\r\n") == expected
  })
}

test "a word that's listed twice is hidden once, without its hyphen" with scenarios {
  with_tool(() => {
    expect run_command("-d up -s 1x6", input: "\u{feff}t-shirt\r\nT-Shirt\r\n").stdout
      == "T\nR\nI\nH\nS\nT\n\nT-SHIRT\n\nWords run up.\n"
  })
}

// The size, the directions and the seed

test "the size and the directions are obeyed" with scenarios {
  with_tool(() => {
    expect run_command("-s 3x1 -d left", input: "cat").stdout == "T A C\n\nCAT\n\nWords run left.\n"
    expect run_command("-s 1x3 -d down", input: "cat").stdout
      == "C\nA\nT\n\nCAT\n\nWords run down.\n"
    expect run_command("words").stdout.ends_with("Words run right, down or down-right.\n")
    expect run_command("words -s 5")
      == refused(1, ["RABBIT won't fit: it's too long for the 5x5 grid"])
    expect run_command("words {each("-s 0", "-d sideways")}").exit_code == 2
  })
}

test "only the last -d counts, here for words that a tab separates" with scenarios {
  with_tool(() => {
    expect run_command("-d right -d left -s 5x1", input: "cat\ttoe\n").stdout
      == "E O T A C\n\nCAT  TOE\n\nWords run left.\n"
  })
}

test "a seed repeats its puzzle, and another gives a new one" with scenarios {
  with_tool(() => {
    expect run_command("words --seed 7") == run_command("words --seed 7")
    expect run_command("words --seed 7") != run_command("words --seed 8")
  })
}

test "the crossings are counted on standard error" with scenarios {
  with_tool(() => {
    expect run_command("-s 3 -d right,down", input: "cat, toe").stderr
      == "2 words with 1 crossing, 3x3\n"
    expect run_command("-s 5x1", input: "cat, toe").stderr == "2 words with 0 crossings, 5x1\n"
  })
}

// The message

test "a message is hidden, or refused if it has digits" with scenarios {
  with_tool(() => {
    expect run_command("-s 3x2 -d right -m Yay!", input: "cat").stdout.contains("Y A Y\n")
    expect run_command("words -m 'Room 12'")
      == refused(2, ["the message has to be spelled in letters, with no digits"])
  })
}

test "an underscore in the message counts as a space" with scenarios {
  with_tool(() => {
    write_file("banned.txt", "iw\nis\n")
    expect run_command("-d right -s 5x1 -b banned.txt -m H_i", input: "was\n").stdout
      == rows_printed([("W A S H I", "WAS")]) + "{printout.message_hint}\n_   _\n"
  })
}

// With seed 2, the first search of every square gets stuck.
test "with no size, a message that fits a larger square gets its puzzle" with scenarios {
  set_time_limit(120s)
  with_tool(() => {
    command = "-m 'Well done, see you next week' --seed {each(0, 1, 2)}"
    expect word_counts(run_command(command, input: "no, go, so, me, we, be")) == [6]
  })
}

test "so does one whose list is split, and it adds no grid" with scenarios {
  with_tool(() => {
    command = "--split -m 'Have a great weekend'"
    expect word_counts(run_command(command, input: "at, cat, hat, mat, sat, bat")) == [1, 5]
  })
}

test "an emoji of several characters takes no blank, and is shown whole" with scenarios {
  with_tool(() => {
    write_file("banned.txt", "iw\nis\n")
    (first, second) = each(("❤\u{fe0f}", "👩\u{200d}🏫"), ("☀\u{fe0f}", "👍🏽"))
    expect run_command(
      "-d right -s 5x1 -b banned.txt -m 'Hi {first} {second}' -o sheet.svg -k key.svg",
      input: "was\n",
    ).stdout
      == rows_printed([("W A S H I", "WAS")])
        + "{printout.message_hint}\n_ _   {first}   {second}\n"
    for name in ["sheet.svg", "key.svg"] {
      expect read_file(name) is some(svg)
        and svg.contains(">{first}<")
        and svg.contains(">{second}<")
    }
  })
}

// Several grids

test "if one grid will do, splitting changes nothing" with scenarios {
  with_tool(() => {
    expect run_command("--split -d right -s 4x1", input: "noon\n").stdout
      == "N O O N\n\nNOON\n\nWords run right.\n"
    command = "words -m Hi --seed 5 {each("", "-s 6")}"
    expect run_command("{command} --split -o a.svg -k b.svg")
      == run_command("{command} -o c.svg -k d.svg")
    expect read_file("a.svg") is some(sheet) and read_file("c.svg") == sheet
    expect read_file("b.svg") is some(key) and read_file("d.svg") == key
  })
}

test "a word and its reverse get a grid each, with the bans and the whole message" with scenarios {
  with_tool(() => {
    write_file("banned.txt", "iw\nis\n")
    ending = "\n\nWords run right.\n{printout.message_hint}\n_ _ !\n"
    expect run_command("--split -d right -s 5x1 -b banned.txt -m Hi!", input: "was, saw\n")
      == CommandResult {
        stdout: "Puzzle 1 of 2\n\nW A S H I\n\nWAS{ending}\nPuzzle 2 of 2\n\nS A W H I\n\nSAW{ending}",
        stderr: "1 word with 0 crossings, 5x1\n".repeat(2),
      }
  })
}

test "a repeated word still counts once when a list is split" with scenarios {
  with_tool(() => {
    expect run_command("--split -d right -s 4x1", input: "stop, pots, Stop, pot's\n").stdout
      == rows_printed([("S T O P", "STOP"), ("P O T S", "POTS"), ("P O T S", "POT'S")])
  })
}

test "a grid is added for words that have no room" with scenarios {
  with_tool(() => {
    expect run_command("--split -d right -s 3x1", input: "pig, cat, hen\n").stdout
      == rows_printed([("P I G", "PIG"), ("C A T", "CAT"), ("H E N", "HEN")])
  })
}

test "a word joins the grid that has room for it" with scenarios {
  with_tool(() => {
    write_file("banned.txt", "gh\n")
    result = run_command(
      "--split -d right -s 7x1 -b banned.txt -o sheet.svg -k key.svg",
      input: "hop\nhopping\nfrog\n",
    )
    expect result == CommandResult {
      stdout: rows_printed([("H O P F R O G", "HOP   FROG"), ("H O P P I N G", "HOPPING")]),
      stderr: "2 words with 0 crossings, 7x1\n1 word with 0 crossings, 7x1\n",
    }

    expect read_file("key.svg")?.count("class=\"answer\"") == 3
    expect read_file("sheet.svg")?.contains("Puzzle 2 of 2") == true
  })
}

test "word families are shared evenly, with or without a size" with scenarios {
  with_tool(() => {
    result = run_command(
      "--split {each("", "--size 15")}",
      input: "jump, jumps, jumped, jumping, walk, walks, walked, walking",
    )
    expect word_counts(result) == [4, 4]
    printed = result.stdout.words().list().join(" ")
    expect printed.contains("JUMP WALKS WALKED WALKING")
    expect printed.contains("JUMPS JUMPED JUMPING WALK")
  })
}

test "whole families change places, in grids with no square to spare" with scenarios {
  with_tool(() => {
    write_file("banned.txt", "gc\ntc\ngh\ngp\n")
    row = "C A R P E T H O T D O G"
    expect run_command(
      "--split -d right -s 12x1 -b banned.txt",
      input: "carpet, car, pet, hotdog, hot, dog\n",
    ).stdout == rows_printed([(row, "CARPET  HOT     DOG"), (row, "CAR     PET     HOTDOG")])
  })
}

// Accents

test "accents stay out of the grid if asked, and stay in the word list" with scenarios {
  with_tool(() => {
    write_file("list.txt", "leçon\n")
    expect run_command("list.txt --no-accents -d right -s 5x1 -o sheet.svg -k key.svg")
      == CommandResult {
        stdout: rows_printed([("L E C O N", "LEÇON")]),
        stderr: "1 word with 0 crossings, 5x1\n",
      }

    for name in ["sheet.svg", "key.svg"] {
      expect read_file(name) is some(svg)
        and svg.contains(">C</text>")
        and not svg.contains(">Ç<")
        and svg.contains(">LEÇON</text>")
    }

    expect run_command("-d right -s 5x1", input: "leçon\n").stdout
      == rows_printed([("L E Ç O N", "LEÇON")])
    expect run_command("--no-accents -d right -s 4x1", input: "vie\u{323}\u{302}t\n").stdout
      == rows_printed([("V I E T", "VIỆT")])
  })
}

test "without accents, É shares a square with E" with scenarios {
  with_tool(() => {
    expect run_command("--no-accents -d right -s 6x1", input: "café, eau\n").stdout
      == rows_printed([("C A F E A U", "CAFÉ  EAU")])
  })
}

test "the message loses its accents in the grid, and keeps them on the key" with scenarios {
  with_tool(() => {
    write_file("banned.txt", "os\nsn\n")
    expect run_command(
      "--no-accents -d right -s 6x1 -b banned.txt -m ¡Sí! -k key.svg",
      input: "niño\n",
    ).stdout == rows_printed([("S I N I N O", "NIÑO")]) + "{printout.message_hint}\n¡ _ _ !\n"
    expect read_file("key.svg")?.count(">Í<") == 1
  })
}

test "every grid of a split list loses its accents, but only from A to Z" with scenarios {
  with_tool(() => {
    expect run_command("--no-accents --split -d right -s 4x1", input: "łódź, cœur, край\n").stdout
      == rows_printed([("Ł O D Z", "ŁÓDŹ"), ("C Œ U R", "CŒUR"), ("К Р А Й", "КРАЙ")])
  })
}

test "words that differ only in their accents can't share a grid without them" with scenarios {
  with_tool(() => {
    expect run_command("--no-accents", input: "côte, côté")
      == refused(1, ["CÔTE lies inside CÔTÉ", "CÔTÉ lies inside CÔTE", split_hint])
    expect run_command("--no-accents --split -d right -s 4x1", input: "côte, côté").stdout
      == rows_printed([("C O T E", "CÔTE"), ("C O T E", "CÔTÉ")])
  })
}
