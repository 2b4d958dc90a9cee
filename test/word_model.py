"""A model of NOTES.md's rules for names and scores.

It never parses a text. It builds each one from pieces, whose meanings it knows."""
import math
import re
from fractions import Fraction
from typing import NamedTuple

# Each meaning, with the ways to write it. A star marks a word that's part of a size.
NOUNS = {
    "stone": ["stone", "stones", "rock", "rocks"],
    "pile": ["pile", "heap", "cairn", "cairns", "mound"],
    "pin": ["pin", "pins", "rod", "rods"],
    "birch": ["birch", "birches"],
    "ash": ["ash", "ashes"],
    "cross": ["cross", "crosses"],
    "hickory": ["hickory", "hickories"],
    "tie": ["tie", "ties"],
    "box": ["box", "boxes"],
    "axe": ["axe", "axes"],
    "ashy": ["ashy"],
    "oak": ["oak", "oaks"],
    "tree": ["tree", "trees"],
    "white": ["white"],
    "point": ["point", "points"],
    "piñon": ["piñon", "piñons"],
    "7 oak": ["7 oak", "#7 oak"],
    "*1 *2 pipe": ['1/2" pipe', "1/2 pipes", '½" pipe', "½pipe"],
    "*1 *3 *4 pipe": ["1 3/4 pipe", "1¾ pipe"],
    "miller": ["miller's", "miller’s"],
    "12 stone": ["12's stone", "12’s stone"],
}
# Each size, with its words. If a name has begun, it ends at the "|".
SIZES = {
    '24"': "24",
    "3’": "| 3",
    "2' x 3′": "| 2 x 3",
    "8''": "8",
    "8’’ x 9′′": "8 x 9",
    "24-inch": "24 inch",
    "2inch": "2inch",
    "5/8": "5 8",
    "⅝": "5 8",
    "1⅛“ × 3\u20448“": "1 8 x 3",
    "24–inch": "24 inch",
    "4x4": "4x4",
    "4×4": "4x4",
    "2x3ft": "2x3ft |",
    "6 x 6 inches": "6 x 6 inch",
    "2 in.": "2 |",
    "1 1/2 in": "1 2 |",
    "¾ in.": "3 4 |",
    "4 by 6": "4 | 6",
    "4″ by 6″ by 24″": "4 | 6 24",
    "6 in. x 24 in.": "6 | x 24",
    "2 ft by 3 ft.": "| 2 ft 3",
    "4-by-4": "4 | 4",
    "4-x-6-inch": "4 x 6 inch",
    "2 ft. 6 in.": "| 2 ft 6",
    "2'6\" x 3'-1\"": "| 2 6 x 3 1",
}
# These would end a name, unless they make one size with the feet that open it.
INCHES = ("2 in.", "1 1/2 in", "¾ in.", "4″ by", "6 in.")
SIZED_NOUNS = ["stone", "oak", "birch", "pipe", "point", "tree"]
FILLERS = "a an the of and said certain old ancient new large big small little found set marked".split()
ENDINGS = "at on in by near beside along under from with being standing which where whence , ; (".split()
FIGURES = ["15", "7", "1,320", "2.5", ".5", "5/8", "12 1/2", "2-1/2", "1,320.25", "¼", "2½", "⅒", "2–⅓"]
SIGNS = str.maketrans({"¼": " 1/4 ", "½": " 1/2 ", "⅒": " 1/10 ", "⅓": " 1/3 "})
UNITS = {"feet": "feet", "ft.": "ft", "chains": "chain", "lks": "lk", "perches": "perch"}
FOOT_MARKS = ["'", "’", "′"]
GAPS = [" ", " ", " ", "  ", "\t", "-", ". ", ") ", "\u00a0", "—", " “"]

SPACES = " " * 30 + "\u00a0\u202f" + "".join(map(chr, range(0x2000, 0x200B)))


class Text(NamedTuple):
    written: str
    name: set
    sizeless: set  # The name without its sizes.
    words: set


def draw_piece(rng):
    """Returns a piece's kind, its text, and the words that it means."""
    kind = rng.choices(["noun", "sized", "filler", "ending", "distance"], [6, 2, 2, 1, 1])[0]
    if kind == "sized":
        size, noun = rng.choice(list(SIZES)), rng.choice(SIZED_NOUNS)
        meanings = re.sub(r"(\w+)", r"*\1", SIZES[size]).split()
        if rng.random() < 0.2:  # The size is the end of the name, which "||" marks.
            return kind, f"{size} 1/2 chain", [*meanings, "||", "1", "2", "chain"]
        return kind, f"{size} {noun}", [*meanings, noun]
    if kind == "noun":
        meaning = rng.choice(list(NOUNS))
        return kind, rng.choice(NOUNS[meaning]), meaning.split()
    if kind == "distance" and rng.random() < 0.3:
        figures = rng.choice(FIGURES)
        meanings = re.findall(r"\w+", figures.translate(SIGNS))
        return kind, figures + rng.choice(FOOT_MARKS), ["*" + word for word in meanings]
    if kind == "distance":
        figures, gap, unit = rng.choice(FIGURES), rng.choice(["", " ", "\t"]), rng.choice(list(UNITS))
        meanings = re.findall(r"\w+", figures.translate(SIGNS) + gap + UNITS[unit])
        is_in_feet, is_fraction = UNITS[unit] in ("feet", "ft"), "/" in figures.translate(SIGNS)
        stars = ["*" * (is_in_feet or is_fraction and word[0].isdigit()) for word in meanings]
        return kind, figures + gap + unit, [star + word for star, word in zip(stars, meanings)]
    return kind, rng.choice(FILLERS if kind == "filler" else ENDINGS), []


def draw_text(rng):
    written, name, sizeless, words, is_in_name, kind = "", set(), set(), set(), True, None
    awaits_inches = False
    for _ in range(rng.choice([0, 1, 2, 3, 3, 4, 4, 5, 6, 9, 40])):
        previous, (kind, piece, meanings) = kind, draw_piece(rng)
        if previous == "distance" and piece == "by":
            piece = "by the"  # With figures next, the pieces would make a size.
        gap = rng.choice(GAPS) if written else ""
        awaits_inches &= gap not in (") ", " “")
        has_begun = bool(words) and not (awaits_inches and piece.startswith(INCHES))
        awaits_inches &= previous == "distance" and piece == "and"
        awaits_inches |= not words and piece.endswith(("feet", "ft.", *FOOT_MARKS))
        if has_begun and kind in ("ending", "distance"):
            is_in_name = False
        for meaning in meanings:
            if meaning in ("|", "||"):
                is_in_name &= meaning == "|" and not has_begun
                continue
            if meaning == "tree" and (sizeless or not is_in_name):
                continue
            word = meaning.lstrip("*")
            words.add(word)
            if is_in_name:
                name.add(word)
            if is_in_name and word == meaning:
                sizeless.add(word)
        case = rng.choice([str.lower, str.lower, str.upper, str.capitalize])
        written += gap + case(piece)
    return Text(re.sub(" ", lambda _: rng.choice(SPACES), written), name, sizeless, words)


def share_most(a, b):
    return len(a & b) > min(len(a), len(b)) / 2


def score(a, b):
    """Returns None if one isn't a candidate for the other."""
    sizeless = a.sizeless, b.sizeless
    if {"point"} in sizeless or not share_most(*sizeless if all(sizeless) else (a.name, b.name)):
        return None
    return math.ceil(100 * Fraction(2 * len(a.words & b.words), len(a.words) + len(b.words)))
