# Notes

## Rules that must always hold
1. Each of my words is shown under exactly one grid, is in that grid exactly once, and runs in a direction that I allowed. A palindrome counts once.
2. No banned word reads in any grid, in any of the eight directions.
3. No word is dropped in silence. If one won't fit, or lies inside another and I didn't ask for `--split`, I'm told which.
4. In every grid, the leftover letters, read from the top left, begin with my whole message.
5. The key matches the sheet, grid for grid. It circles every answer where it really is, and the pupils' sheet marks none of them. A picture that can't be saved never leaves me with one of them new and the other old.
6. My word lists are never overwritten.
7. Two words never share a grid if one lies inside the other.
8. Unless I choose a size, I never get more grids than my list needs.
9. With `--no-accents`, no square shows an accented A to Z, whether it belongs to a word, the message, a decoy or the other filler.
10. My pupils see each word properly spelled in the list, with its accents.
11. No two grids could share their words more evenly, by the number of words, and still keep rule 7. If I choose a size, they're as even as the search finds room for. Evenness never adds a grid.
12. I'm never told that my message spells a word that it doesn't hold. It holds a word if its letters, without spaces or punctuation, have that word in a row, forwards or backwards.

## Other rules that a user would notice
These are the rules that neither SPEC.md nor README.md gives.

### Lists
- Lists are UTF-8, with or without a byte-order mark.
- Words go in the grid as capitals. Their spaces, hyphens, apostrophes and periods stay out of the grid, but show in the word list.
- An entry with any other non-letter, such as `1. cat`, is refused by name. That goes for banned lists too, since skipping an entry could let its word through.
- A word that's listed twice is hidden once. Two spellings of the same letters, such as ITS and IT'S, lie inside each other. So do two words with the same capitals, such as Maße and Masse.
- With `--no-accents`, rules 1, 2, 4 and 7 go by the letters in the grid. Without it, É isn't the same letter as E, so banning a word doesn't ban its accented look-alikes. Nor are ẞ and SS the same.

### The message
- Pupils see a blank for each of its letters, so they know where it ends. An underscore counts as a space. With `--no-accents`, a letter that has no single character as a capital, such as Ẹ́ or J̌, gets one blank.
- An emoji or a flag takes no blank, and is shown whole, however many characters it has. A digit on a keycap, such as 1️⃣, is refused as a digit.
- It may hold a listed or a banned word if the answers can break that up in the grid.

### Refusals
- A message that can't be hidden is refused, and never cut short:
  - If it's too long, the refusal says by how many squares. With `--split`, that's the shortfall beside the longest word.
  - If it holds a word that was in the way, that word is named. If only other words were, the refusal says that it couldn't be placed. Both end with a line that suggests rewording it.
  - Without `--size`, at least two squares larger than the first are tried, even beyond 15x15.
  - With `--split` and `--size`, it's only refused if there's a word that it can't be placed beside, even with that word alone in a grid. With `--split` and no size, it's refused if no way is found to place it in the fewest grids, even if each word alone would do. So are gaps that can't be filled.
- Without `--split`, a refusal for a word that lies inside another listed word, or that found no room, ends with a line that suggests `--split`.

### Grids
- A crossing is a square where words on different lines meet. Words may also overlap end to end, which isn't counted.
- A decoy has at least two letters, runs in an allowed direction and comes from its own grid's words. A gap that no decoy covers gets a letter from the whole list, or failing that, one from A to Z. A list that begins in Greek, Cyrillic or Armenian gets that alphabet instead.
- If the search without `--split` makes no puzzle, the result with it is never one grid.
- Grids are numbered by their earliest words, and each grid's words keep the list's order. Another grid's word may read in a grid.

### Printing and saving
- Each puzzle goes to standard output, and its size and crossings to standard error. If there are several, each follows a line such as `Puzzle 1 of 3` and a blank line.
- The sheet and the key each have one heading. Grids stand side by side only where that prints their letters larger on upright A4.
- A picture only replaces an empty file, or an older picture that begins with `<svg `. Any other file may be a word list, so the command refuses.
- If the key and the sheet are given the same file, the command exits with 2.
- The puzzle is printed after the pictures are saved, so if only the printing fails, both pictures are new.
