# Notes

## Open questions about the spec
- **Is a puzzle still made when a word is reported?** We assume not. A sheet that lacks one of the week's words is easy to hand out by mistake, so the command names the words and makes nothing.
- **Does "exactly once" count directions that aren't allowed?** We assume so, since a pupil may circle a word whichever way it reads. So RAT lies inside STAR, and WAS and SAW can't share a puzzle, even one that only runs right and down.
- **What if the message is shorter than the gaps?** We assume that it takes the first gaps in reading order, and that decoys take the rest.
- **Is É the same letter as E?** We assume not, since this is a spelling list. So banning a word doesn't ban its accented look-alikes.

## Rules that must always hold
1. Each of my words is in the grid exactly once, and runs in a direction that I allowed. A palindrome counts once.
2. No banned word reads in any of the eight directions.
3. No word is dropped in silence. If one won't fit, or lies inside another, I'm told which.
4. The leftover letters, read from the top left, begin with my whole message.
5. The key circles every answer where it really is, and the pupils' sheet marks none of them.
6. My word lists are never overwritten.
