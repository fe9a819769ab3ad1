// These tests run the real main on a simulated machine, and are about the files that it saves.
// test/run.sh tries links, pipes and devices.
import server/scenarios { CommandResult, main_host, read_file, run_command, write_file }
import ./main { refused, with_tool }

// What a picture may replace

fn spared(list: Str) -> CommandResult {
  refused(2, ["\"{list}\" may be a word list, so no picture is saved over it"])
}

test "the key and the sheet are saved, but not for a list that's refused" with scenarios {
  with_tool(() => {
    expect run_command("words -s 5 -k key.svg -o sheet.svg").exit_code == 1
    expect read_file("key.svg") is none and read_file("sheet.svg") is none

    expect run_command("words -k key.svg -o sheet.svg") == run_command("words")
    expect read_file("key.svg")?.count("class=\"answer\"") == 3
    expect read_file("sheet.svg")?.count("class=\"answer\"") == 0
    expect run_command("words -k absent/key.svg")
      == refused(3, ["\"absent/key.svg\": no such file or folder"])
  })
}

test "a picture replaces an empty file or an older picture" with scenarios {
  with_tool(() => {
    write_file("empty", "\n")
    write_file("key.svg", each("", "<svg width=\"1\"/>\n"))
    for seed in 1..=2 {
      earlier = read_file("key.svg")
      expect run_command("words -b empty -k key.svg --seed {seed}").exit_code == 0
      expect read_file("key.svg") != earlier and read_file("key.svg")?.starts_with("<svg") == true
    }
  })
}

test "a picture replaces nothing else" with scenarios {
  with_tool(() => {
    contents = each("old\n", "cat\ntiger\nrabbit\nand more\n", "<", "<ul><li>cat</li></ul>")
    write_file("key.svg", contents)
    expect run_command("words -k key.svg") == spared("key.svg")
    expect read_file("key.svg") == contents
  })
}

test "a picture never replaces a word list" with scenarios {
  with_tool(() => {
    write_file("rude", "darn")
    list = each("./words", "rude")
    expect run_command("words -b rude {each("-k", "-o")} {list}") == spared(list)
    expect read_file("words") == "cat\ntiger\nrabbit\n" and read_file("rude") == "darn"
  })
}

test "a picture never replaces a banned list that has no words yet" with scenarios {
  with_tool(() => {
    contents = each("", "\n")
    write_file("rude", contents)
    expect run_command("words -b rude -k rude") == spared("rude")
    expect read_file("rude") == contents
  })
}

// A pipe has no name to compare, as in `cat words | wordsearch -k words`.
test "a picture never replaces the list that was piped in" with scenarios {
  with_tool(() => {
    expect run_command("{each("-k", "-o")} words", input: each("cat\ntiger\nrabbit\n", "rabbit\n"))
      == spared("words")
    expect read_file("words") == "cat\ntiger\nrabbit\n"
  })
}

test "a picture never replaces a list that was sorted on its way in" with scenarios {
  with_tool(() => {
    expect run_command("-k words", input: "cat\nrabbit\ntiger\n").exit_code == 2
    expect read_file("words") == "cat\ntiger\nrabbit\n"
  })
}

// The shell makes this command of `wordsearch -k week*`.
test "a picture never replaces another week's list" with scenarios {
  with_tool(() => {
    write_file("week1", "frog\npond\n")
    write_file("week2", "star\nmoon\n")
    expect run_command("-k week1 week2").exit_code == 2
    expect read_file("week1") == "frog\npond\n"
  })
}

test "a list that was spared still makes its puzzle" with scenarios {
  with_tool(() => {
    write_file("week1.txt", "frog\n")
    expect run_command("-k week1.txt", input: "star, moon\n") == spared("week1.txt")
    expect run_command("week1.txt -d right -s 4x1").stdout
      == "F R O G\n\nFROG\n\nWords run right.\n"
  })
}

type Animal = cat | tiger | rabbit | frog
type Separator = line | comma | number

fn animal_list(animals: [Animal], separator: Separator) -> Text {
  animals
    .map(animal => match separator {
      :line => "{animal.name}\n"
      :comma => "{animal.name}, "
      :number => "1. {animal.name}\n"  // The teacher has to strip the numbers on the way in.
    })
    .join("")
}

test "a list survives any command, whether or not it's the one that was read" (
  kept: [Animal; 2],
  separator: Separator,
  piped: Animal,
) with scenarios {
  with_tool(() => {
    write_file("kept", animal_list(kept, separator))
    source = each("", "words", "words -b kept")
    outputs = each("-k kept", "-o kept", "-o new.svg -k kept", "-o kept -k new.svg")
    result = run_command("{source} {outputs}", input: piped.name)
    expect read_file("kept") == animal_list(kept, separator)
    expect result.exit_code == 2 and read_file("new.svg") is none
  })
}

// Both pictures or neither

test "if the sheet and the key are given one file, it's neither changed nor made" with scenarios {
  with_tool(() => {
    earlier = each(none, "<svg lastweek/>\n")
    if earlier is some(svg) { write_file("page.svg", svg) }
    result = run_command("words -o page.svg -k {each("page.svg", "./page.svg")}")
    expect read_file("page.svg") == earlier
    expect result == refused(2, ["the key would overwrite the sheet, so neither was saved"])
  })
}

test "a key that can't be saved leaves the old sheet" with scenarios {
  with_tool(() => {
    write_file("sheet.svg", "<svg lastweek/>\n")
    expect run_command("-o sheet.svg -k missing/key.svg", input: "cat, dog\n")
      == refused(3, ["\"missing/key.svg\": no such file or folder"])
    expect read_file("sheet.svg") == "<svg lastweek/>\n"
  })
}

type Fault = failed_call(Int) | room(Int) | denied(Text)

// A run makes fewer calls to the disk than this.
const max_disk_calls = 80

test "whatever the disk refuses, both pictures are saved or neither changes" with scenarios {
  with_tool(() => {
    expect run_command("-s 3x1 -o right-sheet -k right-key", input: "cat").exit_code == 0
    for name in ["sheet", "key"] {
      if each(false, true) { write_file(name, "<svg old-{name}/>") }
    }

    earlier = (read_file("sheet"), read_file("key"))
    fault = each(
      List.filled_by(max_disk_calls + 1, count => Fault.failed_call(count))
        + List.filled_by(10, i => Fault.room(300 * i))
        + [Fault.denied("sheet"), Fault.denied("key")]
    )
    main_host().edit_disk(disk => match fault {
      :failed_call(count) => disk.failing_calls = [count]
      :room(bytes) => disk.free_bytes = bytes
      :denied(name) => disk.denied = [name]
    })

    if run_command("-s 3x1 -o sheet -k key", input: "cat").exit_code == 0 {
      expect read_file("sheet") == read_file("right-sheet")
      expect read_file("key") == read_file("right-key")
    } else {
      expect (read_file("sheet"), read_file("key")) == earlier
      expect fault != :failed_call(max_disk_calls)
    }
  })
}

test "if the disk goes on failing, so that a save can't be undone, the teacher is told"
    with scenarios {
  with_tool(() => {
    for name in ["sheet", "key"] { write_file(name, "<svg old/>") }
    count = each(0..max_disk_calls)
    main_host().edit_disk(disk => { disk.failing_calls = [count] + List.filled(1_000, 0) })
    result = run_command("-s 3x1 -o sheet -k key", input: "cat")
    if result.exit_code != 0 and ["sheet", "key"].any(name => read_file(name) != "<svg old/>") {
      expect result.stderr.contains("the sheet and the key may not match now")
    }
  })
}
