# Notes

## Open questions about the spec
- **Is a puzzle still made when a word is reported?** We assume not. A sheet that lacks one of the week's words is easy to hand out by mistake, so the command names the words and makes nothing.
- **Does "exactly once" count directions that aren't allowed?** We assume so, since a pupil may circle a word whichever way it reads. So RAT lies inside STAR, and WAS and SAW can't share a puzzle, even one that only runs right and down.
- **What if the message is shorter than the gaps?** We assume that it takes the first gaps in reading order, and that decoys take the rest.
- **Is É the same letter as E?** We assume not, since this is a spelling list. So banning a word doesn't ban its accented look-alikes. Nor are ẞ and SS the same, or a Latin and a Cyrillic A in a list that mixes the two.
- **Which languages have to work?** We assume those that run left to right, with one character to a letter and the usual capitals. So ß becomes SS, and a Turkish i becomes I. A word that needs a combining mark, as in Hindi or the Greek ΐ, is refused by name. Hebrew and Arabic are accepted, but laid out from the left.
- **Is there a largest grid?** We assume not. A square takes about 80 bytes, and a huge `--size` runs out of memory instead of being refused.
- **Must the sheet and the key be saved together or not at all?** We assume not. The sheet is saved first. If the key then can't be, the command fails, and an older key stays beside the new sheet.

## Rules that must always hold
1. Each of my words is in the grid exactly once, and runs in a direction that I allowed. A palindrome counts once.
2. No banned word reads in any of the eight directions.
3. No word is dropped in silence. If one won't fit, or lies inside another, I'm told which.
4. The leftover letters, read from the top left, begin with my whole message.
5. The key circles every answer where it really is, and the pupils' sheet marks none of them.
6. My word lists are never overwritten.

## Other rules that a user would notice
- Words go in the grid as capitals. Their spaces, hyphens, apostrophes and periods stay out of the grid, but show in the word list.
- A list entry with any other non-letter, such as `1. cat`, is refused by name. That goes for banned lists too, since skipping an entry could let its word through.
- Lists are UTF-8, with or without a byte-order mark.
- A word that's listed twice is hidden once. Two spellings of the same letters, such as ITS and IT'S, lie inside each other. So do two words with the same capitals, such as Maße and Masse.
- A message may have any punctuation, but no digits. Pupils see a blank for each of its letters, so they know where it ends. An underscore counts as a space.
- A message may hold a listed or a banned word if the answers can break it up in the grid. Otherwise that word is named. A message that's too long for the grid is refused, and never cut short.
- A crossing is a square where words on different lines meet. Words may also overlap end to end, which isn't counted.
- A decoy has at least two letters and runs in an allowed direction. A gap that no decoy covers gets a letter from the words, or failing that, one from A to Z. A list that begins in Greek, Cyrillic or Armenian gets that alphabet instead.
- The puzzle goes to standard output, and its size and crossings to standard error.
- A picture only replaces an empty file, or an older picture that begins with `<svg `. Any other file may be a word list, so the command refuses. If the key and the sheet are given the same file, it gets the sheet, and the command fails.
