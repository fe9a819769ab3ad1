# Notes

## Open questions about the spec
- **Should a tab still separate spelling words?** The ticket on five faults says that only lines and commas do, but a tab always has too. We assume that it stays, since a row pasted from a spreadsheet would otherwise become one long word.

## Rules that must always hold
1. Each of my words is shown under exactly one grid, is in that grid exactly once, and runs in a direction that I allowed. A palindrome counts once.
2. No banned word reads in any grid, in any of the eight directions.
3. No word is dropped in silence. If one won't fit, or lies inside another and I didn't ask for `--split`, I'm told which.
4. In every grid, the leftover letters, read from the top left, begin with my whole message.
5. The key matches the sheet, grid for grid. It circles every answer where it really is, and the pupils' sheet marks none of them.
6. My word lists are never overwritten.
7. Two words never share a grid if one lies inside the other.
8. Unless I choose a size, I never get more grids than my list needs.
9. With `--no-accents`, no square shows an accented A to Z, whether it belongs to a word, the message, a decoy or the other filler.
10. My pupils see each word properly spelled in the list, with its accents.
11. Where there's room, no two grids could share their words more evenly. Evenness never adds a grid.
12. A picture that can't be saved never leaves me with a new sheet and an old key, or the other way round.
13. I'm never told that my message spells a word that it doesn't hold.

## Other rules that a user would notice
- When a word is reported, no puzzle is made.
- "Exactly once" counts directions that aren't allowed. So RAT lies inside STAR, and WAS and SAW can't share a grid, even one that only runs right and down.
- A message that's shorter than the gaps takes the first ones in reading order, and decoys take the rest.
- Without `--no-accents`, É isn't the same letter as E, so banning a word doesn't ban its accented look-alikes. Nor are ẞ and SS the same, or a Latin and a Cyrillic A.
- If either picture can't be saved, neither file is changed or made. The puzzle is printed afterwards, so if only that fails, both pictures are new.
- Words go in the grid as capitals. Their spaces, hyphens, apostrophes and periods stay out of the grid, but show in the word list.
- A list entry with any other non-letter, such as `1. cat`, is refused by name. That goes for banned lists too, since skipping an entry could let its word through.
- Lists are UTF-8, with or without a byte-order mark.
- A word that's listed twice is hidden once. Two spellings of the same letters, such as ITS and IT'S, lie inside each other. So do two words with the same capitals, such as Maße and Masse.
- A message may have any punctuation, but no digits. Pupils see a blank for each of its letters, so they know where it ends. An underscore counts as a space.
- An emoji in the message takes no square and no blank, and is shown whole, however many characters it has. That includes flags. A digit on a keycap, such as 1️⃣, is refused as a digit.
- A message may hold a listed or a banned word if the answers can break it up in the grid. Otherwise that word is named. A message that's too long for the grid is refused, and never cut short.
- A message holds a word if its letters, without spaces or punctuation, have that word in a row, forwards or backwards. If only other words were in the way, the refusal says that the message couldn't be placed. Both refusals end with a line that suggests rewording it.
- Without `--size`, a message is only refused after every square has been tried, from the one that suits the words up to 15x15. At least two larger than the first are tried, even beyond 15. The other squares are skipped if it spells a word of one letter, which none could break up.
- A crossing is a square where words on different lines meet. Words may also overlap end to end, which isn't counted.
- A decoy has at least two letters and runs in an allowed direction. A gap that no decoy covers gets a letter from the whole list, or failing that, one from A to Z. A list that begins in Greek, Cyrillic or Armenian gets that alphabet instead.
- The puzzle goes to standard output, and its size and crossings to standard error.
- A picture only replaces an empty file, or an older picture that begins with `<svg `. Any other file may be a word list, so the command refuses. If the key and the sheet are given the same file, it isn't changed or made, and the command exits with 2.
- Without `--split`, a refusal for a word that lies inside another listed word, or that found no room, ends with a line that suggests `--split`.

With `--split`:
- If the search without `--split` makes a puzzle, that's the result. If it doesn't, the result is never one grid.
- Without `--size`, the grids are squares of one size, and no two of them could share their words between them more evenly and still keep rule 7. Evenness goes by the number of words.
- Without `--size`, the message never adds a grid. If no way is found to place it in the fewest grids, or to fill their gaps, the command refuses, even if each word alone would do.
- With `--size`, every grid has that size. A grid is added only when the search can't fit the words and the message into fewer, and any two grids are as even as the search finds room for.
- Grids are numbered by their earliest words, and each grid's words keep the list's order.
- A grid's decoys come from its own words. Another grid's word may read in it.
- A banned word inside a listed one, a word that's too long for `--size`, or a message that can't be placed even with a word alone stops the whole command. If the message is too long, the shortfall that's given is the longest word's.
- Each printed puzzle follows a line such as `Puzzle 1 of 3` and a blank line, and has its own summary on standard error.
- The sheet and the key are each one picture with one heading. Grids stand side by side only where that prints their letters larger on upright A4.

With `--no-accents`:
- A letter that Unicode takes apart into one of A to Z and marks goes in the grid as that plain letter. Every other letter is treated as it is without the option.
- That includes a letter that has no single character as a capital, such as Ẹ́ or J̌, which is refused without the option. In a message it gets one blank.
- Banned words lose their accents too, so a ban on COÑO refuses CONOCER.
- Rules 1, 2, 4 and 7 go by the letters in the grid. So CÔTE and CÔTÉ are two words that lie inside each other, and never one word that's listed twice.
- The word list, the message on the key and any word that a refusal names keep their accents.
