# wordsearch

This command turns a teacher's spelling list into a word search. It packs the words with as many crossings as it can find, hides your message in the leftover letters, and fills the other gaps with misleading beginnings of the same words, such as TADPOL. It also keeps out any words that you ban. It prints the puzzle, and can save a sheet for the pupils and a key for you.

## Making a sheet and a key
Run these in the project's folder. The first command builds the program, which takes a few minutes and is only needed once.

    stet release -o out/wordsearch

    out/wordsearch examples/pond.txt --banned examples/banned.txt \
      --directions right,down,down-right,up-right --message "Hop to it!" \
      --sheet sheet.svg --key key.svg

The second prints this:

    H F O P T O I T E
    D R A G O N F L Y
    N O O R I P P I N
    E G T A D P O L E
    W P T T I H N Y W
    F R O R E E D N T
    R I P P L R E E H
    L T A D P O L W E
    D R A G O N F L R

    FROG       POND       LILY       NEWT       HERON
    TADPOLE    REED       RIPPLE     OTTER      DRAGONFLY

    Words run right, down, down-right or up-right.
    From the top left, the first leftover letters spell a message:
    _ _ _   _ _   _ _ !
    10 words with 14 crossings, 9x9

It also saves two pictures, sheet.svg and key.svg. Open them in a browser to print them. They replace older pictures of the same names, but never a word list. If either can't be saved, or both are given the same file, neither file is changed or made.

| Option | What it does |
|-|-|
| `WORDS` | The spelling list, one word to a line or with commas. Without it, standard input is read. |
| `-d`, `--directions` | Any of `right`, `down`, `left`, `up`, `down-right`, `up-right`, `down-left` and `up-left`, or `all`. The default is `right,down,down-right`. |
| `-b`, `--banned` | A file of words to keep out, separated by lines, commas or spaces. It can be repeated. |
| `-m`, `--message` | What the first leftover letters spell, from the top left. It may have punctuation and emoji, which take no square, but no digits. |
| `-s`, `--size` | `15`, or `15x10` for 15 across and 10 down. The default is a square that suits the words. |
| `--split` | Shares the words among several grids if one won't do. |
| `--no-accents` | Puts plain A to Z in the grid, and keeps the accents in the word list. |
| `-o`, `--sheet` | Where to save the pupils' sheet. |
| `-k`, `--key` | Where to save the key, which circles every answer and highlights the message. |
| `--seed` | The same command always makes the same puzzle. Give another number for a new one. |

Only lines, commas and tabs separate spelling words. So `cat dog` is one word, and `a. cat` hides ACAT. A period doesn't separate banned words, so `darn.heck` bans neither. Only `-b` adds up when it's repeated: `-d right -d down` runs only down.

## If your list or your message is refused
If the list can't be made into a puzzle, the words in the way are named, and no puzzle is printed or saved:

    $ echo "star, rat, shell, caterpillar" | out/wordsearch -s 8 -b examples/banned.txt
    wordsearch: RAT lies inside STAR, backwards
    wordsearch: the banned word HELL lies inside SHELL
    wordsearch: CATERPILLAR won't fit: it's too long for the 8x8 grid
    wordsearch: try --split, which shares the words among several grids

That exits with 1. A wrong option or an unreadable list exits with 2, and output that can't be written with 3.

**If a word lies inside another,** take one of them out, or use `--split`. Pupils would find RAT in STAR as well as in its own place, so this counts backwards too, whichever directions you allow.

**If no room is found for a word,** give a larger size, or use `--split`. The search doesn't try every arrangement, so in a very tight grid another `--seed` may fit a word that this one didn't, or need a grid fewer.

**If your message is refused,** reword it. If it spells one of your words, a narrower `--size` or more directions may also break that word up. With `--split` and no `--size`, no grid is added for the message's sake, so try giving a size.

Without `--size`, each larger square up to 15x15 is tried before a message is refused, which can take ten seconds or so. But nothing can break up a word of one letter, so a message that has one is refused without trying every square.

## Several grids
HOP can't share a grid with HOPPING, nor WAS with SAW, and a long list won't fit a small grid. `--split` divides such a list for you:

    echo "hop, hopping, was, saw, frog, pond" | out/wordsearch --split --sheet sheet.svg

Each word goes to one grid, and each grid is a whole puzzle, with all the bans and the whole message. The sheet is still one page, and so is the key. If one grid will do, `--split` changes nothing.
- Without `--size`, you get the fewest grids that keep such words apart, as squares of one size. No two of them could share their words more evenly and still keep such words apart.
- With `--size`, every grid has that size. A grid is added only when the search can't fit the words and the message into fewer, and any two are as even as it finds room for. Evenness never adds a grid.

A banned word inside a listed one, a word that's too long, or a message that can't be placed still stops the command.

## Accents
With `--no-accents`, É, È and Ệ go in the grid as E, Ç as C and Ñ as N, so CAFÉ and EAU can share an E:

    echo "leçon, café, eau" | out/wordsearch --no-accents

The word list, the message on the key and any refusal keep their accents. Words are compared as they stand in the grid, so CÔTE and CÔTÉ are two words that lie inside each other, and need `--split`. Banned words lose their accents too, so a ban on ANO refuses AÑO, and a ban on BÊTE keeps out BETE.

Only a letter that Unicode takes apart into one of A to Z and one or more marks is changed. Every other letter stays as it is, such as Ø, Œ and Ł, and those of other alphabets, such as Й and Ά.

## Limits
**Languages** have to run left to right, with one character to a letter and the usual capitals. So ß becomes SS, and a Turkish i becomes I. A word that needs a combining mark, as in Hindi or the Greek ΐ, is refused by name, unless the mark is on one of A to Z and you give `--no-accents`. Hebrew and Arabic are accepted, but laid out from the left. Letters that only look alike, such as a Latin and a Cyrillic A, count as different, in the checks and proofs below too.

**The sheet and the key** can still be left mismatched by two runs at once on the same files, or by one that's killed or loses power. That can also happen if the disk fails in the last step of a save, and again as the old picture is put back, but then the command says so. A picture that has gone down a pipe can't be taken back.

**Size** has no set limit. A square takes about 80 bytes, and a huge `--size` runs out of memory instead of being refused.

**Time** depends on the list. Twenty words take about two seconds, and so do a thousand. Ten thousand take two minutes. With `--split`, each grid takes as long as its own words would, and `--size` adds the search for room. Sixty words at `--size 10` take 10 to 20 seconds, or 50 with 20,000 banned words.

## How sure it is
What's proved holds for every list, in any run that doesn't stop with an internal error, which Stet calls a panic. What's only tested has been tried on many examples.

The checks and proofs cover what happens between reading your words and showing the puzzle. Most of the reading is only tested: splitting a file into entries, making capitals, leaving out punctuation, and passing on every list and the message. Printing, drawing and writing the files are only tested too, and that includes the word list, the key's marks and the names in a refusal.

### Checked on every run
Before anything is printed or saved, the program checks its own puzzles:
- Each word reads in exactly one place in its grid, counting all eight directions, and runs in an allowed one. A palindrome counts once.
- No banned word reads in any grid, in any of the eight directions.
- Each grid's leftover letters begin with the whole message.
- With `--no-accents`, no square has an accented A to Z.
- If there are several grids, every listed word belongs to exactly one, and not with a word that it lies inside. Without `--size`, such words couldn't be kept apart in fewer grids.

The checks are proved to catch any puzzle that breaks these rules. If a check ever failed, the command would stop with a panic. That the search passes them is only tested.

### Proved
**Your words aren't lost.** Every entry of a list becomes a word, unless it's blank, another word has the same capitals, or the list is refused. Telling a repeat from a different word with the same capitals, such as Maße and Masse, is only tested.

**Accents come off for the grid.** With `--no-accents`, listed and banned words lose their accents there, and the word list still gets your entry in capitals. It's only tested that those capitals keep their accents, which letters count as an accented A to Z, and what each becomes. So is dropping an accent that Unicode can't join to its letter, as in Ẹ́.

**The printout, the sheet and the key agree.** They're made from the same checked puzzles, in the same order. Without `--split` there's one grid, which has every word. The squares that the key is given to highlight are the first leftover ones, one for each letter of the message.

**A list that can't work is refused.** No puzzle is made if a banned word lies inside a listed one, forwards or backwards, or if a word is too long for `--size`. Without `--split`, the same goes for a listed word inside another. Every such word is reported. A ban is shown with every listed word that holds it, though a listed word that lies inside several others is shown with just one of them. The order that they come in is only tested.

**A refusal to make a puzzle always has a reason.** It never wrongly says that a word is too long or lies inside another. It only says that the message spells a word if the message's own letters hold that word, forwards or backwards. With `--split`, one listed word inside another is never the reason. That the other reasons are right, such as a message that won't fit, is only tested.

**The search knows which words it left out.** When it finds no room for some words in a grid, it notes those words and no others, though they may still fit in an arrangement that wasn't tried. It's only tested that they're then the words that you're told about.

**Files only change at the end.** None changes until the lists have been read and the puzzles have been made. Then only the sheet is saved to `--sheet`, and only the key to `--key`, each after a check of what it would replace. The only other change is to undo one of those saves. It's only tested that this check lets through nothing but an older picture or an empty file, that the key never replaces the sheet, and that a failed save leaves both files as they were.

### Only tested
These aren't proved either:
- The search finds a puzzle at all, with many crossings, decoys and filler.
- The options are read rightly, each grid is full and of the size that you chose, and each direction points the way that its name says.
- With `--split`, the grids are even and in order, and with `--size` there are as few as the search can manage.

The tests also check the program in these ways:
- The picture tests read each SVG back. They check that every loop and highlight surrounds the right letters, that the sheet marks none, that both have the word list, and that no text is cut off or covered. With several grids, they check each one, and that they stand apart. Text widths there are estimates, and no test uses a browser.
- Saving is tried on a simulated disk that's full, or that fails each of its calls in turn.
- On short lists, the number of grids, and how even any two of them are, is compared with trying every way to share the words. With `--size`, that's done for grids of one row.
- test/solve.py solves the built program's puzzles by itself, and compares its answers with the key. It takes accents off by Python's Unicode tables, and tries every capital that they can take apart.
