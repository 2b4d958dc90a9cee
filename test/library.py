#!/usr/bin/env python3
"""Builds the C library with ASan and UBSan, and tries it on a model and on damaged input.

Every function whose name begins with test_ is run. An argument is a seed, for other inputs than the
gate's."""
import csv
import io
import os
import random
import re
import shlex
import subprocess
import sys
import unicodedata
from itertools import product
from pathlib import Path
from string import ascii_lowercase

sys.dont_write_bytecode = True
from word_model import SIZES, draw_text, score

ROOT = Path(__file__).resolve().parent.parent
FOOT, EDGE = 10**6, 10**15
rng = random.Random(sys.argv[1] if sys.argv[1:] else 1)


def build():
    flags = "-O1 -g -Wall -Wextra -fsanitize=address,undefined -fno-sanitize-recover=all".split()
    sources = [ROOT / "test/library_driver.c", *sorted(ROOT.glob("county/*.c"))]
    compiler = shlex.split(os.environ.get("CC", "cc"))
    subprocess.run([*compiler, *flags, "-I", ROOT / "county", *sources, "-o", "driver"], check=True)


def ask(commands):
    run = subprocess.run(["./driver"], input="\n".join(commands).encode(), capture_output=True)
    assert run.returncode == 0 and not run.stderr, run.stderr.decode(errors="replace")
    answers = run.stdout.decode().split("\n")[:-1]
    assert len(answers) == len(commands)
    return answers


def search(phrase, near=(0, 0), radius=4 * EDGE):
    return f"search {near[0]} {near[1]} {radius} x{phrase.hex()}"


def in_feet(coordinate):
    return f"{'-' * (coordinate < 0)}{abs(coordinate) // FOOT}.{abs(coordinate) % FOOT:06}"


def write_catalog(monuments):
    rows = ["id,easting,northing,description"]
    for id, (east, north), description in monuments:
        quoted = description.replace('"', '""')
        rows.append(f'{id},{in_feet(east)},{in_feet(north)},"{quoted}"')
    Path("county.csv").write_text("\n".join(rows), "utf-8")


def draw_point():
    """Draws from so few that monuments often share an easting, or lie just on a search's edge."""
    coordinates = [-EDGE, EDGE, 1, -1, *range(-4 * FOOT, 5 * FOOT, FOOT)]
    return rng.choice(coordinates), rng.choice(coordinates)


def test_searches_agree_with_the_model():
    monuments = [(f"M{n}", draw_point(), draw_text(rng)) for n in range(300)]
    write_catalog((id, at, text.written) for id, at, text in monuments)
    monuments.sort(key=lambda monument: (monument[1][0], monument[0]))
    radii = [0, FOOT, 5 * FOOT - 1, 5 * FOOT, 2 * EDGE, 4 * EDGE, 4 * EDGE]
    questions = [(draw_text(rng), draw_point(), rng.choice(radii)) for _ in range(1_000)]
    searches = [search(phrase.written.encode(), *circle) for phrase, *circle in questions]
    loading, *answers = ask(["load county.csv", *searches])
    assert loading == "loaded" and sum(map(bool, answers)) > len(answers) / 3

    for (phrase, near, radius), answer in zip(questions, answers):
        expected = [
            f"{id}:{east}:{north}:{score(phrase, text)}"
            for id, (east, north), text in monuments
            if (east - near[0]) ** 2 + (north - near[1]) ** 2 <= radius**2 and score(phrase, text)
        ]
        wrong = {each.split(":")[0] for each in set(expected) ^ set(answer.split())}
        assert not wrong, (phrase, near, radius, [each for each in monuments if each[0] in wrong][0])
        assert answer.split() == expected, "they aren't in order from west to east, once each"


def test_an_id_finds_its_own_monument_and_no_other():
    """Many of these ids start with another, and some have bytes over 127."""
    ids = ["".join(chars) for size in range(5) for chars in product("Aa1é\0", repeat=size)]
    allowed = [id for id in ids if id and "\0" not in id]
    for count in [0, 1, 2, 3, 100, len(allowed)]:
        chosen = rng.sample(allowed, count)
        write_catalog((id, draw_point(), "stone") for id in chosen)
        lines = {id: line for line, id in enumerate(chosen, 2)}
        answers = ask(["load county.csv", *(f"find x{id.encode().hex()}" for id in ids)])
        assert answers == ["loaded", *(str(lines.get(id, 0)) for id in ids)], count


def scores_among(texts):
    """Searches for each text in a catalog of them all. Returns the score of each pair that fits."""
    write_catalog((f"M{i}", (0, 0), text) for i, text in enumerate(texts))
    answers = ask(["load county.csv", *(search(text.encode()) for text in texts)])[1:]
    return {
        (text, texts[int(id[1:])]): int(points)
        for text, answer in zip(texts, answers)
        for id, _, _, points in (each.split(":") for each in answer.split())
    }


def check_same_scores(plain):
    """Each text, as a phrase and as a description, has to score as its plain one does."""
    scores = scores_among(sorted({*plain, *plain.values()}))
    for a, b in product(plain, plain):
        assert scores.get((a, b)) == scores.get((plain[a], plain[b])), (a, b)


def check_same_fits(plain):
    """The same, but the scores may differ."""
    scores = scores_among(sorted({*plain, *plain.values()}))
    for a, b in product(plain, plain):
        assert ((a, b) in scores) == ((plain[a], plain[b]) in scores), (a, b)


def test_nothing_after_a_name_and_whence_makes_a_candidate():
    names = [text.written for text in (draw_text(rng) for _ in range(150)) if text.name]
    words = ["whence", "Whence", "WHENCE"]
    for name in [*names, *SIZES]:
        others = rng.sample(names, 3)
        plain = {f"{name} {word} {rest}": f"{name} from which {rest}" for word, rest in zip(words, others)}
        check_same_fits({text: name for text in plain} | {other: other for other in others})
        check_same_scores(plain | {other: other for other in others})


def test_a_word_for_how_a_monument_was_left_changes_nothing():
    """This compares the library's answers with such a word and without, and uses no model."""
    names = ["iron pipe", "iron pin", "stone", "tree", "oak tree", "2 ft white oak", "post by a tree"]
    bare = {name: name for name in names}
    for name in names:
        for word in ["old", "found", "Set", "MARKED"]:
            bare |= {text: name for text in [f"{word} {name}", f"{name} {word}", f"{name}, {word}"]}
    check_same_scores(bare)


def test_a_mere_point_fits_nothing():
    points = ["Point", "points", "marked point", "point in the road", "point 15 feet west of a point"]
    points += [f"{size} point" for size in SIZES]
    others = ["point of rocks", "rock point", *SIZES]
    scores = scores_among(points + others)
    assert ("point of rocks", "rock point") in scores
    for pair in scores:
        assert set(pair) <= set(others), pair


def test_a_size_never_decides_whether_two_names_fit():
    """This compares the library's answers with sizes and without, and uses no model."""
    names = ["{} pipe", "{} rebar", "{} iron pipe", "{} iron pin", "{} white oak", "{} red oak"]
    names += ["bent {} pipe", "bent {} rebar", "oak {}", "pine {}"]

    # These have a word that's often dropped, that's a unit, or that a size may have too.
    names += ["{} tree", "{} oak tree", "{} pole", "{} rod", "{} post 24", "{} post 4", "{} x stone"]

    # A size that would end a name is only put first.
    bare = {
        name.format(size): name.format("")
        for name, size in product(names, ["", *SIZES])
        if name[0] == "{" or "|" not in SIZES.get(size, "")
    }
    check_same_fits(bare)


def in_places(size):
    """Puts a size in each place that a text can have one."""
    places = ["{}", "{} pipe", "{} rebar", "bent {} pipe", "oak {}", "pipe, {}", "{} 9 ft west of an oak"]
    return [place.format(size) for place in places]


def test_a_fraction_scores_as_its_figures():
    forms = ["{}", "{} inch", "{}-inch", '{}"', "{}“ x 4", "{}' by 2'", "4 x {}", "{} rod", "{} ft."]
    for sign in "¼½¾" + "".join(map(chr, range(ord("⅐"), ord("⅞") + 1))):
        slashed = unicodedata.normalize("NFKC", sign)
        figures = slashed.replace("\u2044", "/")
        pairs = [(sign, figures), (slashed, figures), (f"2{sign}", f"2 {figures}"), (f"2–{sign}", f"2-{figures}")]
        for form in forms:
            plain = {}
            for typed, usual in pairs:
                plain |= zip(in_places(form.format(typed)), in_places(form.format(usual)))
            check_same_scores(plain)


def typeset(text):
    """Retypes a text as a word processor might."""
    signs = {"-": "\u2010\u2011\u2012\u2013\u2014", "x": "×", '"': "“", "/": "\u2044"}
    return re.sub(r'[-x]|(?<=\d)"|(?<=\d)/(?=\d)', lambda found: rng.choice(signs[found[0]]), text)


def test_a_typeset_text_scores_as_the_plain_one():
    texts = [text for size in SIZES for text in in_places(size)]
    texts += [draw_text(rng).written for _ in range(100)]
    check_same_scores({typeset(text): text for text in texts * 5})


def test_a_join_scores_the_same_with_hyphens_as_with_spaces():
    parts = ["4", "2.5", "½", "1 1/2", '4"', "4-inch", "4 in.", "2-ft", "2' 6\""]
    for first, join in product(parts, ["by", "x", "BY"]):
        plain = {}
        for last in rng.sample(parts, 4):
            for sides in [[first, last], [first, last, last]]:
                plain |= zip(in_places(f"-{join}-".join(sides)), in_places(f" {join} ".join(sides)))
        check_same_scores(plain)


def test_feet_and_then_inches_are_one_size():
    """Whatever opens with one fits just what it does with no size."""
    feet = ["2 ft.", "2ft", "2 feet", "2-foot", "2'", "2′"]
    inches = ["6 in.", "6 in", "6in.", "6 inches", "6-inch", '6"', "6''", "6 1/2 in.", "⅝ in."]
    names = ["post", "stone", "cedar post", "stone 9 ft west of a post"]
    for first, gap in product(feet, [" ", "-", " and ", "\u00a0"]):
        bare = {name: name for name in names}
        for size in (first + gap + last for last in inches):
            for whole, name in product([size, f"{size} by {size}", f"4 x {size}"], names):
                bare[f"{whole} {name}"] = name
        check_same_fits(bare)


def test_a_name_that_is_only_a_size_fits_by_that_size():
    scores = scores_among(["4x4", "4x4 post", "4x4 stone", "6x6", "6x6 post", "post"])
    assert {b for a, b in scores if a == "4x4"} == {"4x4", "4x4 post", "4x4 stone"}
    assert {a for a, b in scores if b == "4x4"} == {"4x4", "4x4 post", "4x4 stone"}


def test_nothing_after_a_size_and_a_distance_makes_a_candidate():
    """A size by itself is a name too. Only feet can be taken for more of the size."""
    units = "chain chains ch chs. rod Rods pole poles perch perches link links lk LKS".split()
    amounts = ["50", "2.5", "1 1/2", "1½", "1/2", "15/16", "½", "⅝", "3\u20444"]
    others = ["oak", "4x4 post", "6", "chain", "rod", "link", "west"]
    for size in [*SIZES, "4 x 6", "2x4x6", "2 ft x 6", "1 1/2 x 6", "post 4x4"]:
        bare = {name: name for name in [size, *others]}
        for amount, unit in product(amounts, units):
            distance = amount + rng.choice(["", " ", ". "]) + unit
            bare[f"{size}{rng.choice([' ', ' ', '. ', '—'])}{distance} west of an oak"] = size
        check_same_fits(bare)


def test_a_fraction_of_a_foot_or_an_inch_stays_in_the_size():
    sizes = [f"2 x 4 1/2{unit}" for unit in ["", " foot", " ft.", "'", " inch", " in.", '"']]
    check_same_fits({f"{size} {name}": name for size in sizes for name in ["stone", "post"]})


def test_an_accented_letter_fits_itself_in_either_case_and_no_other():
    letters = [chr(code) for code in range(0xC0, 0x180)]
    write_catalog((f"M{i:03}", (0, 0), f"pi{letter}on") for i, letter in enumerate(letters))
    answers = ask(["load county.csv", *(search(f"PI{letter}ON".encode()) for letter in letters)])
    for letter, answer in zip(letters, answers[1:]):
        found = [letters[int(each[1:4])] for each in answer.split()]
        assert found == [each for each in letters if each.lower() == letter.lower()], (letter, found)


def test_a_regular_plural_fits_its_singular():
    """Tries a made-up noun with every pair of last letters, in each plural that English gives it."""
    nouns = [f"mar{a}{b}" for a in ascii_lowercase for b in ascii_lowercase]
    nouns += ["marche", "marshe", "marsse"]
    pairs = [(noun, noun + "s") for noun in nouns if not noun.endswith("s")]
    pairs += [(noun, noun + "es") for noun in nouns if re.search("([aious]s|[xzo]|[cs]h)$", noun)]
    pairs += [(noun, noun[:-1] + "ies") for noun in nouns if noun.endswith("y")]
    write_catalog((noun, (0, 0), noun) for noun in nouns)
    answers = ask(["load county.csv", *(search(plural.encode()) for _, plural in pairs)])
    for (noun, plural), answer in zip(pairs, answers[1:]):
        found = [each.split(":")[0] for each in answer.split()]
        assert noun in found, (plural, found)

        # Nothing else fits but what could be the same word with another ending.
        assert all(each.rstrip("eisy") == noun.rstrip("eisy") for each in found), (plural, found)


def damaged(sample):
    """Replaces a few parts with bytes that mean something to the library, and may cut it short."""
    scraps = [*b'" "" , . / - 1 000 99999999999999999999 s es ft'.split(), b"", b"\0", b"\r", b"\n"]
    scraps += [b"\xc2", b"\xc2\xbd", b"\xc2\xa0", b"\xe2", b"\xe2\x80", b"\xf4\x90", b"\xff"]
    scraps += [b"\xc3", b"\xe2\x81", b"\xe2\x85", *(sign.encode() for sign in "⅒⅟×–\u2044")]
    for _ in range(rng.randint(1, 3)):
        at = rng.randint(0, len(sample))
        sample = sample[:at] + rng.choice(scraps) + sample[at + rng.randint(0, 2) :]
    return sample[: rng.randint(0, len(sample))] if rng.random() < 0.3 else sample


def test_no_phrase_upsets_the_sanitizers():
    write_catalog((f"M{n}", (0, 0), draw_text(rng).written) for n in range(3))
    phrases = [damaged(draw_text(rng).written.encode()) for _ in range(30_000)]
    assert ask(["load county.csv", *map(search, phrases)])[0] == "loaded"


def draw_catalog(count):
    """Returns a good catalog's bytes. As in a spreadsheet's, a cell has quotes only if it needs them."""
    ids = ["A", "T4 R2", "17,2", *(f"M{n}" for n in range(count))]
    rows = [[id, *map(in_feet, draw_point()), draw_text(rng).written] for id in rng.sample(ids, count)]
    file = io.StringIO()
    csv.writer(file, lineterminator="\n").writerows([["id", "easting", "northing", "description"], *rows])
    return file.getvalue().encode()


def test_no_catalog_upsets_the_sanitizers_and_its_text_loads_as_its_file_does():
    samples = [path.read_bytes() for path in sorted(ROOT.glob("testdata/**/*.csv"))]
    samples += [draw_catalog(rng.randint(2, 7)) for _ in range(40)]
    files = [damaged(rng.choice(samples)) for _ in range(3_000)]
    from_files, from_texts = [], []
    for n, contents in enumerate([*samples, *files, draw_catalog(2_000)]):
        Path(f"{n}.csv").write_bytes(contents)
        from_files += [f"load {n}.csv", search(b"stone")]
        from_texts += [f"text x{contents.hex()}", search(b"stone")]
    answers = ask(from_files)
    assert min(answers.count("loaded"), answers.count("refused")) > 100
    assert ask(from_texts) == answers


build()
for test in [value for name, value in globals().items() if name.startswith("test_")]:
    test()
