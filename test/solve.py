#!/usr/bin/env python3
"""Solves the built program's puzzles as a pupil would, and marks its key against the result."""
import math
import os
import random
import re
import subprocess
import xml.etree.ElementTree as xml
from collections import defaultdict

SVG = "{http://www.w3.org/2000/svg}"
STEPS = {
    "right": (1, 0), "left": (-1, 0), "down": (0, 1), "up": (0, -1),
    "down-right": (1, 1), "up-right": (1, -1), "down-left": (-1, 1), "up-left": (-1, -1),
}
SPELLING_LIST = """because friend necessary separate believe rhythm island library February
    weather thought straight calendar surprise different beautiful level neighbor science
    minute""".upper().split()


def find_all(grid, words):
    """Returns each word's appearances, as sets of squares, with the steps that it reads by."""
    beginnings = {word[:end] for word in words for end in range(1, len(word) + 1)}
    found = {word: defaultdict(list) for word in words}
    for start in grid:
        for dx, dy in STEPS.values():
            (x, y), text, squares = start, "", []
            while text + grid.get((x, y), "#") in beginnings:
                text += grid[x, y]
                squares.append((x, y))
                if text in found:
                    found[text][frozenset(squares)].append((dx, dy))
                x, y = x + dx, y + dy
    return found


def read_picture(path, grid, words):
    """Checks that the picture shows the grid and the word list. Returns the squares inside each of
    its loops, and those that are highlighted."""
    root = xml.parse(path).getroot()
    drawn = {
        (int(text.get("x")), int(text.get("y")) - 8): text.text
        for text in root.find(SVG + "g[@id='letters']")
    }
    left, top = min(drawn)
    assert drawn == {(left + 40 * x, top + 40 * y): letter for (x, y), letter in grid.items()}

    foot = max(y for _, y in drawn)
    below = [text.text for text in root.findall(SVG + "text") if int(text.get("y")) > foot]
    assert below[: len(words)] == words

    view_left, view_top, width, height = map(int, root.get("viewBox").split())
    for text in root.iter(SVG + "text"):
        assert 0 < int(text.get("x")) - view_left < width, text.text
        assert 0 < int(text.get("y")) - view_top < height, text.text

    highlights = []
    for box in root.findall(SVG + "rect[@class='message']"):
        x = int(box.get("x")) + int(box.get("width")) / 2
        y = int(box.get("y")) + int(box.get("height")) / 2
        highlights.append(((x - left) / 40, (y - top) / 40))

    loops = {}
    for loop in root.findall(SVG + "rect[@class='answer']"):
        x, y, degrees = map(int, re.findall(r"-?\d+", loop.get("transform")))
        reach = float(loop.get("x")) + float(loop.get("width"))
        cos, sin = math.cos(math.radians(degrees)), math.sin(math.radians(degrees))
        loops[loop.find(SVG + "title").text] = frozenset(
            (round((x + along * cos - left) / 40), round((y + along * sin - top) / 40))
            for along in range(0, int(reach) - 10)
        )
    return loops, highlights


def check(words, banned, directions, message="", size=None):
    with open("banned.txt", "w", encoding="utf-8") as file:
        file.write("\n".join(banned))
    command = [os.environ["PROGRAM"], "-b", "banned.txt", "-d", ",".join(directions), "-m", message]
    command += ["-k", "key.svg", "-o", "sheet.svg"] + (["-s", size] if size else [])
    run = subprocess.run(command, input="\n".join(words), capture_output=True, encoding="utf-8")
    assert run.returncode == 0, run.stderr

    printed_grid, printed_list, _ = run.stdout.split("\n\n")
    assert printed_list.split() == words
    rows = printed_grid.split("\n")
    grid = {(x, y): letter for y, row in enumerate(rows) for x, letter in enumerate(row.split())}
    found = find_all(grid, words + banned)
    assert not any(found[word] for word in banned)

    answers = {}
    for word in words:
        [(answers[word], steps)] = found[word].items()
        assert any(STEPS[direction] in steps for direction in directions), word

    covered = set().union(*answers.values())
    hidden = list(filter(str.isalpha, message.upper()))
    message_squares = [square for square in grid if square not in covered][: len(hidden)]
    assert [grid[square] for square in message_squares] == hidden
    assert read_picture("key.svg", grid, words) == (answers, message_squares)
    assert read_picture("sheet.svg", grid, words) == ({}, [])
    return int(re.search(r"([\d,]+) crossing", run.stderr)[1].replace(",", ""))


def made_up_words(count, length, rng):
    words = {}
    while len(words) < count:
        word = "".join(rng.choices("EEETTAAOOIINNSSHRDLUCMFWYP", k=length))
        words[min(word, word[::-1])] = word
    return list(words.values())


assert check(SPELLING_LIST, ["HELL", "FAT"], list(STEPS)) >= 30
check(SPELLING_LIST, ["HELL"], ["right", "down"], "Hello, friend & <all>!", "20x12")
check(["I", "EYE", "NOON", "ΓΆΤΑ", "ÉTÉ"], ["NN", "YY"], ["up-left", "left"])

rng = random.Random(1)
many = made_up_words(1000, 8, rng)
haystack = " ".join(many + [word[::-1] for word in many])
rude = [word for word in made_up_words(20_000, 5, rng) if word not in haystack]
check(many, rude, list(STEPS), "A very large puzzle")
