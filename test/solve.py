#!/usr/bin/env python3
"""Solves the built program's puzzles as a pupil would, and marks its key against the result."""
import functools
import math
import os
import random
import re
import subprocess
import unicodedata
import xml.etree.ElementTree as xml
from collections import defaultdict

SVG = "{http://www.w3.org/2000/svg}"
STEPS = {
    "right": (1, 0), "left": (-1, 0), "down": (0, 1), "up": (0, -1),
    "down-right": (1, 1), "up-right": (1, -1), "down-left": (-1, 1), "up-left": (-1, -1),
}
USUAL_DIRECTIONS = ["right", "down", "down-right"]
SPELLING_LIST = """because friend necessary separate believe rhythm island library February
    weather thought straight calendar surprise different beautiful level neighbor science
    minute""".upper().split()
MORE_WORDS = """apple garden window pencil school teacher yellow orange purple monkey rabbit turtle
    winter summer spring autumn forest river mountain ocean planet rocket castle dragon basket
    button candle dinner engine family guitar hammer jacket kitten ladder market number pocket
    queen shadow""".upper().split()
FRENCH_LIST = """leçon élève fenêtre garçon forêt hôpital noël maïs château goût
    cœur bientôt déjà île théâtre flûte""".upper().split()


def unaccented(text):
    """A letter that Unicode takes apart into one of A to Z and marks becomes that plain letter, and
    every other letter stays as it is. This goes by Python's own Unicode tables."""
    pieces = [(c, unicodedata.normalize("NFD", c)[0]) for c in text]
    return "".join(base if "A" <= base <= "Z" else c for c, base in pieces)


def find_all(grid, words):
    """Returns each word's appearances, as sets of squares, with the steps that it reads by."""
    beginnings = {word[:end] for word in words for end in range(1, len(word) + 1)}
    found = {word: defaultdict(list) for word in words}
    for start in grid:
        for dx, dy in STEPS.values():
            (x, y), text, squares = start, "", []
            while text + grid.get((x, y), "#") in beginnings:
                text += grid[x, y]
                squares.append((x, y))
                if text in found:
                    found[text][frozenset(squares)].append((dx, dy))
                x, y = x + dx, y + dy
    return found


def panels_of(path, count):
    """Cuts a picture at each grid's number, into a picture for each grid."""
    root = xml.parse(path).getroot()
    if count == 1:
        return [root]

    panels = []
    for element in root:
        if element.text == f"Puzzle {len(panels) + 1} of {count}":
            panels.append(xml.Element(root.tag, root.attrib))
        if panels:
            panels[-1].append(element)
    assert len(panels) == count
    return panels


def read_picture(root, grid, words):
    """Checks that the picture shows the grid and the word list. Returns the squares inside each of
    its loops, and those that are highlighted."""
    drawn = {
        (int(text.get("x")), int(text.get("y")) - 8): text.text
        for text in root.find(SVG + "g")
    }
    left, top = min(drawn)
    assert drawn == {(left + 40 * x, top + 40 * y): letter for (x, y), letter in grid.items()}

    foot = max(y for _, y in drawn)
    below = [text.text for text in root.findall(SVG + "text") if int(text.get("y")) > foot]
    assert below[: len(words)] == words

    view_left, view_top, width, height = map(int, root.get("viewBox").split())
    for text in root.iter(SVG + "text"):
        assert 0 < int(text.get("x")) - view_left < width, text.text
        assert 0 < int(text.get("y")) - view_top < height, text.text

    highlights = []
    for box in root.findall(SVG + "rect[@class='message']"):
        x = int(box.get("x")) + int(box.get("width")) / 2
        y = int(box.get("y")) + int(box.get("height")) / 2
        highlights.append(((x - left) / 40, (y - top) / 40))

    loops = {}
    for loop in root.findall(SVG + "rect[@class='answer']"):
        x, y, degrees = map(int, re.findall(r"-?\d+", loop.get("transform")))
        reach = float(loop.get("x")) + float(loop.get("width"))
        cos, sin = math.cos(math.radians(degrees)), math.sin(math.radians(degrees))
        loops[loop.find(SVG + "title").text] = frozenset(
            (round((x + along * cos - left) / 40), round((y + along * sin - top) / 40))
            for along in range(0, int(reach) - 10)
        )
    return loops, highlights


def check(words, banned, directions, message="", size=None, split=False, no_accents=False):
    """Returns the words and the crossings of each puzzle."""
    with open("banned.txt", "w", encoding="utf-8") as file:
        file.write("\n".join(banned))
    command = [os.environ["PROGRAM"], "-b", "banned.txt", "-d", ",".join(directions), "-m", message]
    command += ["-k", "key.svg", "-o", "sheet.svg"] + (["-s", size] if size else [])
    command += ["--split"] if split else []
    command += ["--no-accents"] if no_accents else []
    run = subprocess.run(command, input="\n".join(words), capture_output=True, encoding="utf-8")
    assert run.returncode == 0, run.stderr

    printouts = re.split(r"\n?Puzzle \d+ of \d+\n\n", run.stdout)[1:] if split else [run.stdout]
    keys, sheets = panels_of("key.svg", len(printouts)), panels_of("sheet.svg", len(printouts))
    in_grid = unaccented if no_accents else str
    groups = [
        solve(*shown, banned, directions, message, in_grid)
        for shown in zip(printouts, keys, sheets)
    ]
    assert sorted(sum(groups, [])) == sorted(words)
    assert all(group == sorted(group, key=words.index) for group in groups)
    crossings = [int(n.replace(",", "")) for n in re.findall(r"([\d,]+) crossing", run.stderr)]
    assert len(crossings) == len(groups)
    return groups, crossings


def solve(printout, key, sheet, banned, directions, message, in_grid):
    """Checks one puzzle and its pictures, and returns its words. `in_grid` gives a word's letters."""
    printed_grid, printed_list, _ = printout.split("\n\n")
    words = printed_list.split()
    rows = printed_grid.split("\n")
    grid = {(x, y): letter for y, row in enumerate(rows) for x, letter in enumerate(row.split())}
    assert in_grid(printed_grid) == printed_grid
    found = find_all(grid, [in_grid(word) for word in words + banned])
    assert not any(found[in_grid(word)] for word in banned)

    answers = {}
    for word in words:
        [(answers[word], steps)] = found[in_grid(word)].items()
        assert any(STEPS[direction] in steps for direction in directions), word

    covered = set().union(*answers.values())
    hidden = list(filter(str.isalpha, in_grid(message.upper())))
    message_squares = [square for square in grid if square not in covered][: len(hidden)]
    assert [grid[square] for square in message_squares] == hidden
    assert read_picture(key, grid, words) == (answers, message_squares)
    assert read_picture(sheet, grid, words) == ({}, [])
    return words


def made_up_words(count, length, rng):
    words = {}
    while len(words) < count:
        word = "".join(rng.choices("EEETTAAOOIINNSSHRDLUCMFWYP", k=length))
        words[min(word, word[::-1])] = word
    return list(words.values())


@functools.cache
def large_lists():
    """Returns a thousand words, and nearly 20,000 banned words that lie inside none of them."""
    rng = random.Random(1)
    many = made_up_words(1000, 8, rng)
    haystack = " ".join(many + [word[::-1] for word in many])
    return many, [word for word in made_up_words(20_000, 5, rng) if word not in haystack]


def test_a_spelling_list_gets_many_crossings():
    _, [crossings] = check(SPELLING_LIST, ["HELL", "FAT"], list(STEPS))
    assert crossings >= 30


def test_a_message_with_markup_and_a_listed_and_a_banned_word():
    check(SPELLING_LIST, ["HELL"], ["right", "down"], "Hello, friend & <all>!", "20x12")


def test_one_letter_palindromes_and_other_alphabets():
    check(["I", "EYE", "NOON", "ΓΆΤΑ", "ÉTÉ"], ["NN", "YY"], ["up-left", "left"])


def test_large_lists():
    many, rude = large_lists()
    check(many, rude, list(STEPS), "A very large puzzle")


def test_nested_words_get_the_fewest_grids():
    families = "HOP HOPPING WAS SAW AT CAT SCATTER ACTION FRACTION".split()
    groups, _ = check(families, ["HELL"], ["right", "down"], "Hello, I saw a cat!", split=True)
    assert [len(group) for group in groups] == [3, 3, 3]


def test_sixty_words_fill_four_grids_evenly():
    words = SPELLING_LIST + MORE_WORDS
    groups, crossings = check(words, ["HELL"], USUAL_DIRECTIONS, "Well done", "10", split=True)
    assert [len(group) for group in groups] == [15] * 4 and min(crossings) >= 10


def test_a_large_list_is_split():
    many, _ = large_lists()
    beginnings = sorted({word[:length] for word in many[:200] for length in (3, 6)})
    check(many + beginnings, [], USUAL_DIRECTIONS, split=True)


def test_a_french_list_without_accents():
    check(FRENCH_LIST, ["ÉÉ", "TÔN"], list(STEPS), "Très bien, ça y est !", no_accents=True)


def test_words_that_differ_only_in_accents_get_a_grid_each():
    family = FRENCH_LIST + ["CÔTE", "CÔTÉ", "COTE"]
    groups, _ = check(family, ["ÉÉ"], USUAL_DIRECTIONS, "Voilà", "10", split=True, no_accents=True)
    assert len(groups) == 3


def test_large_lists_without_accents():
    many, rude = large_lists()
    accented = [word.translate(str.maketrans("EAOUCN", "ÉÀÔÜÇÑ")) for word in many]
    banned = [word.replace("E", "È") for word in rude]
    check(accented, banned, USUAL_DIRECTIONS, "Énorme", no_accents=True)


def test_every_capital_that_unicode_takes_apart_in_any_alphabet():
    capitals = [
        c for c in map(chr, range(0x110000))
        if unicodedata.category(c) == "Lu" and c == unicodedata.normalize("NFC", c)
        and c != unicodedata.normalize("NFKD", c)
    ]
    runs = ["".join(capitals[at : at + 20]) + "ØŒŁ" for at in range(0, len(capitals), 20)]
    check(runs, [], USUAL_DIRECTIONS, no_accents=True)


if __name__ == "__main__":
    for name, test in list(globals().items()):
        if name.startswith("test_"):
            print(name, flush=True)
            test()
