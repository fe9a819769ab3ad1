# wordsearch

Turns a spelling list into a word search. It packs the words with as many crossings as it can find, hides your message in the leftover letters, and fills the other gaps with misleading beginnings of the same words, such as TADPOL. It prints the puzzle, and can save a sheet for the pupils and a key as SVG.

Build it with `stet release -o out/wordsearch`. Then:

    out/wordsearch examples/pond.txt --banned examples/banned.txt \
      --directions right,down,down-right,up-right --message "Hop to it!" \
      --sheet sheet.svg --key key.svg

Open the pictures in a browser to print them.

| Option | What it does |
|-|-|
| `WORDS` | The spelling list, one word to a line or with commas. Without it, standard input is read. |
| `-d`, `--directions` | Any of `right`, `down`, `left`, `up`, `down-right`, `up-right`, `down-left` and `up-left`, or `all`. The default is `right,down,down-right`. |
| `-b`, `--banned` | A file of words to keep out, separated by lines, commas or spaces. It can be repeated. |
| `-m`, `--message` | What the first leftover letters spell, from the top left. |
| `-s`, `--size` | `15`, or `15x10` for 15 across and 10 down. The default is a square that suits the words. |
| `-o`, `--sheet` | Where to save the pupils' sheet. |
| `-k`, `--key` | Where to save the key, which circles every answer and highlights the message. |
| `--seed` | The same command always makes the same puzzle. Give another number for a new one. |

If the list can't be made into a puzzle, the words in the way are named and nothing is saved:

    $ echo "star, rat, shell, caterpillar" | out/wordsearch -s 8 -b examples/banned.txt
    wordsearch: RAT lies inside STAR, backwards
    wordsearch: the banned word HELL lies inside SHELL
    wordsearch: CATERPILLAR won't fit: it's too long for the 8x8 grid

That exits with 1. A wrong option or an unreadable list exits with 2, and output that can't be written with 3.

Twenty words take about two seconds, and so do a thousand. Ten thousand take two minutes.

## How sure it is
**Checked on every run,** before anything is printed or saved:
- Each listed word reads in exactly one place, counting all eight directions, and runs in an allowed one. A palindrome counts once.
- No banned word reads in any of the eight directions.
- The leftover letters begin with the message.

**Proved:**
- A grid that passes that check keeps the first two rules, and the maker returns no other grid. The message's check is only tested.
- The test for words inside words finds every listed or banned word that lies inside another listed word, forwards or backwards, and no other. Printing their names is only tested.

**Only tested:** reading the lists, finding a puzzle at all, naming words that won't fit, the number of crossings, the decoys, the printed text, the pictures, and that a list is never overwritten. test/solve.py solves the built program's puzzles by itself and compares its answers with the key's loops.

The search isn't exhaustive. In a very tight grid, another `--seed` may fit a word that this one didn't.
