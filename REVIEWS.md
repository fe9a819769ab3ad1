# Reviews

## 2027-01-06, at 97421e0
**No bug was found.**

### What was tried
- About 32,000 random commands on small alphabets, mixing palindromes, one-letter words, bans, messages, directions, tight sizes, `--split` and `--no-accents`, with accents typed both ways. A separate solver checked the 18,545 results and their sheets and keys. The rest were refusals, and none was a panic or a hang.
- A lone word that its message also spells, in 78 cases at sizes 3 to 15. It was refused just where trying every placement found none.
- Odd text: rare spaces and line breaks, ligatures, emoji, markup in the message, other scripts, UTF-16, a list that was cut short, and the program's own output as a list.
- Saving over a list through hard and symbolic links, and giving the sheet and the key one file under two names. No list was changed.
- Large input: 220 sight words with `--split` (5 to 12 s), 60 words at `--split --size 10` (5 to 16 s, or 50 with 20,000 bans), 1,000 at `--split --size 15` (65 s), 10,000 in one grid (70 s) and `--size 1000` (7 s).
- Fourteen pictures printed to PDF from Chromium, each on one page. A key of four grids was also checked by eye.

### For the owner to decide
Each of these was seen and could hurt a user, but none breaks a rule as it's written.
1. **An old key can stay beside a new sheet.** Run `examples/pond.txt -o s.svg -k k.svg`, and then again with `--seed 2 -k missing/k.svg`. It exits with 3 and names the key's path, but doesn't say that the sheet was replaced. Likewise `-o k.svg -k k.svg` fails only after the old key has been replaced by a sheet.
2. **A ban can miss without a warning.** Without `--no-accents`, a ban on BÊTE lets BETE read. A ban on SOEUR lets SŒUR through even with it, and one on a Cyrillic РОО lets SPOON through. `hell.damn`, with a period for the comma, is one entry, so SHELL is accepted. An empty banned file is accepted too.
3. **With `--no-accents`, a ban can refuse a harmless word.** COÑO refuses CONOCER. This is the open question in NOTES.md. Neither that refusal nor "ÂNE lies inside CANETTE" says that dropping the accents caused it.
4. **Some languages get a wrong spelling without a warning.** Turkish `bir` is listed as BIR, and not BİR. `straße` is listed as STRASSE. Hebrew is accepted, though README.md says that it's laid out from the left.
5. **A word family with an everyday message can be refused.** `at, cat, hat, mat, sat, bat` with `--split -m "Have a great weekend"` gets "the message spells AT in every arrangement that was tried". It works with `--size 5` or `12`, but not 6 to 10, and the refusal doesn't suggest a size.
6. **Only the first word that holds a ban is named.** `shell, hello, cat` with HELL banned names SHELL and not HELLO, so the teacher finds them one run at a time.
7. **Some emoji get a confusing refusal.** `-m "Well done 😀"` works, but `-m "Well done ❤️"` gets "the message has to be spelled in letters, with no digits".
