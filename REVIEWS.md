# Reviews

## 2027-01-06, at 97421e0
**No bug was found.**

### What was tried
- About 32,000 random commands on small alphabets, mixing palindromes, one-letter words, bans, messages, directions, tight sizes, `--split` and `--no-accents`, with accents typed both ways. A separate solver checked the 18,545 results and their sheets and keys. The rest were refusals, and none was a panic or a hang.
- A lone word that its message also spells, in 78 cases at sizes 3 to 15. It was refused just where trying every placement found none.
- Odd text: rare spaces and line breaks, ligatures, emoji, markup in the message, other scripts, UTF-16, a list that was cut short, and the program's own output as a list.
- Saving over a list through hard and symbolic links, and giving the sheet and the key one file under two names. No list was changed.
- Large input: 220 sight words with `--split` (5 to 12 s), 60 words at `--split --size 10` (5 to 16 s, or 50 with 20,000 bans), 1,000 at `--split --size 15` (65 s), 10,000 in one grid (70 s) and `--size 1000` (7 s).
- Fourteen pictures printed to PDF from Chromium, each on one page. A key of four grids was also checked by eye.

### For the owner to decide
Each of these was seen and could hurt a user, but none breaks a rule as it's written.
1. **An old key can stay beside a new sheet.** Run `examples/pond.txt -o s.svg -k k.svg`, and then again with `--seed 2 -k missing/k.svg`. It exits with 3 and names the key's path, but doesn't say that the sheet was replaced. Likewise `-o k.svg -k k.svg` fails only after the old key has been replaced by a sheet.
2. **A ban can miss without a warning.** Without `--no-accents`, a ban on BÊTE lets BETE read. A ban on SOEUR lets SŒUR through even with it, and one on a Cyrillic РОО lets SPOON through. `hell.damn`, with a period for the comma, is one entry, so SHELL is accepted. An empty banned file is accepted too.
3. **With `--no-accents`, a ban can refuse a harmless word.** COÑO refuses CONOCER. This is the open question in NOTES.md. Neither that refusal nor "ÂNE lies inside CANETTE" says that dropping the accents caused it.
4. **Some languages get a wrong spelling without a warning.** Turkish `bir` is listed as BIR, and not BİR. `straße` is listed as STRASSE. Hebrew is accepted, though README.md says that it's laid out from the left.
5. **A word family with an everyday message can be refused.** `at, cat, hat, mat, sat, bat` with `--split -m "Have a great weekend"` gets "the message spells AT in every arrangement that was tried". It works with `--size 5` or `12`, but not 6 to 10, and the refusal doesn't suggest a size.
6. **Only the first word that holds a ban is named.** `shell, hello, cat` with HELL banned names SHELL and not HELLO, so the teacher finds them one run at a time.
7. **Some emoji get a confusing refusal.** `-m "Well done 😀"` works, but `-m "Well done ❤️"` gets "the message has to be spelled in letters, with no digits".

## 2027-01-06, a second review, at a9510f6
**One bug was found.**

### Bug: with `--split --size`, word families are shared unevenly though there's plenty of room
**Input:**

    echo "jump, jumps, jumped, jumping, walk, walks, walked, walking" | tmp/main --split --size 15

**The right answer** is two grids of four words: JUMP with WALKS, WALKED and WALKING, and WALK with JUMPS, JUMPED and JUMPING. The program makes each of those at that size when it's given them alone. The ticket for `--split` (TICKET.md at 09aa6ef) says that with `--size` the grids are kept "as even as room allows", and README.md and NOTES.md give room as the only limit. The weaker rule, that no single word could move, is only for runs without `--size`.

**The program** exits with 0, and puts JUMP and WALK in one grid and the other six in the second. Seeds 1 to 5 all do so.

A longer list is worse, and more room can make it less even. Take JUMP, WALK, PLAY and LOOK, each followed by its forms in -S, -ED, -ING and -ER. Those twenty words go 10 and 10 at `--size 8` or `9`, but 4 and 16 at `10`, `15` or `50`. Ten such families go 25 and 25 at `--size 12`, but 10 and 40 at `15`. Of 79 such lists and sizes where two equal halves were each seen to fit, 67 came out at least two words apart.

### What was tried
- Lists with a known answer: the 79 above, none of which got a grid too many, and 200 runs of lists that fill or nearly fill their grid, none of which was refused.
- Changing only the size or the directions, to compare crossings and times. Twenty words took 5 s at most.
- Sight words and word families with everyday messages, messages that hold listed or banned words, and one of 3,000 letters. None panicked, and the slowest took 30 s.
- The real widths of the text in 52 pictures, measured in Chromium, with wide letters and several scripts. No text was cut off or overlapped other text.
- Devices, pipes, folders and roundabout paths as lists and pictures, a full disk for the printout, and mistyped options.
- Two runs at once, signals during a save, and a list put at the key's path during a run. No list was changed, and no picture was left half written.

### For the owner to decide
Each of these was seen and could hurt a user, but isn't counted as a bug.
1. **Without `--size`, families are just as uneven.** The twenty words above go 4 and 16. That keeps the ticket's rule, but README.md says only that the words are "shared evenly".
2. **There are two more ways to get a key that doesn't match its sheet.** Two runs at once with different seeds and the same `-o` and `-k` left one's sheet beside the other's key in 15 of 200 tries, and both exited with 0. A run that's stopped between its two saves leaves the old key.
3. **Some ordinary lists are misread without a warning.** The lines `a. cat` and `b. dog` hide ACAT and BDOG, though `1. cat` is refused. `cat dog pig hen` is one long word, though spaces do separate banned words.
4. **A pattern after `-b` can make a puzzle of banned words.** `-b bans*.txt < list.txt`, with two files that match, takes the second as the spelling list and ignores standard input. It printed a puzzle of DAMN and STUPID.
5. **A repeated `-d` keeps only the last,** though a repeated `-b` adds up. `-d right -d down` runs only down.
6. **A list with the word A can't have a message with that letter.** `cat, dog, a` with `--split -m "Great job"` gets "the message spells A in every arrangement that was tried". Rule 1 requires that, but the wording invites another seed or size, and none can help. Sight-word lists often have both A and I.
7. **Any drawing that begins with `<svg ` is taken for an older picture.** `-o logo.svg` replaced one that the program hadn't made.
