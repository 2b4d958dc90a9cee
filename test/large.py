#!/usr/bin/env python3
"""Retraces 900 calls among half a million monuments, and checks each one against a plain model.

That covers its verdict, the monuments shown, their misfits, its corner and the closing line."""
import math
import os
import random
import re
import subprocess

TOLERANCE = 2.0
FEET_IN = {"chains": 66, "rods": 16.5, "links": 0.66, "feet": 1}
OTHER_KINDS = ["iron pin", "white oak, blazed", "stone wall corner", "cedar post by the stone pile"]
START = (75_000.0, 75_000.0)
rng, witness_rng = random.Random(1), random.Random(2)


def end_of(corner, azimuth, feet):
    angle = math.radians(azimuth)
    return corner[0] + feet * math.sin(angle), corner[1] + feet * math.cos(angle)


def anywhere():
    return round(rng.uniform(0, 150_000), 2), round(rng.uniform(0, 150_000), 2)


def witnessed(name):
    """Gives half of all names a witness, which the model ignores."""
    if witness_rng.random() < 0.5:
        return name
    figures = witness_rng.choice(["{}", "{}.5", "{},320", "{} 1/2", "{}½"]).format(witness_rng.randint(1, 99))
    distance = figures + witness_rng.choice(["", " "]) + witness_rng.choice([*FEET_IN, "ft.", "Lks"])
    return f"{name} {distance} west of a {witness_rng.choice(['stone pile', *OTHER_KINDS])}"


# Each call has a stone pile near its end, which is sometimes out of tolerance. Strays make rivals.
piles = [anywhere() for _ in range(3_000)]
courses, lines, corner = [], [], START
for _ in range(900):
    meridian, side, whole_degrees = rng.choice("NS"), rng.choice("EW"), rng.randint(0, 90)
    minutes, seconds = divmod(rng.randrange(3600) if whole_degrees < 90 else 0, 60)
    degrees = whole_degrees + minutes / 60 + seconds / 3600
    unit = rng.choice(list(FEET_IN))
    amount = round(rng.uniform(100, 3_000) / FEET_IN[unit], 2)
    azimuth = {"NE": degrees, "SE": 180 - degrees, "SW": 180 + degrees, "NW": -degrees}[meridian + side]
    feet = amount * FEET_IN[unit]
    courses.append((azimuth, feet))
    phrase = witnessed("the old stone pile")
    angle = f"{whole_degrees} degrees {minutes}' {seconds}\""
    lines.append(f"thence {meridian} {angle} {side} {amount} {unit} to {phrase}\n")
    corner = end_of(corner, azimuth, feet)
    piles.append(tuple(round(n + rng.uniform(-1.2, 1.2), 2) for n in corner))

with open("county.csv", "w", encoding="utf-8") as catalog:
    catalog.write("id,easting,northing,description\n")
    for i, (east, north) in enumerate(piles):
        catalog.write(f'P{i},{east},{north},"{witnessed("pile of stones")}"\n')
    for i in range(500_000):
        east, north = anywhere()
        catalog.write(f'X{i},{east},{north},"{witnessed(rng.choice(OTHER_KINDS))}"\n')

options = ["--catalog", "county.csv", "--from", "%s,%s" % START, "--tolerance", f"{TOLERANCE} feet"]
run = subprocess.run(
    [os.environ["PROGRAM"], *options], input="".join(lines), capture_output=True, encoding="utf-8"
)
assert (run.returncode, run.stderr) == (1, ""), run.stderr
_, *entries, closing = run.stdout.split("\n\n")
assert len(entries) == len(lines), len(entries)


def judge(corner, azimuth, feet):
    """Returns a call's verdict, the piles that it shows, and where it ends."""
    end = end_of(corner, azimuth, feet)
    agreeing = [i for i, at in enumerate(piles) if abs(math.dist(corner, at) - feet) <= TOLERANCE]
    if len(agreeing) == 1:
        return "accepted", agreeing, piles[agreeing[0]]
    if agreeing:
        return f"ambiguous: {len(agreeing)} candidates", agreeing, end
    sought = [i for i, at in enumerate(piles) if math.dist(corner, at) <= 2 * (feet + TOLERANCE)]
    return "no match", sorted(sought, key=lambda i: math.dist(end, piles[i]))[:1], end


def misfit(corner, azimuth, feet, at):
    """Returns feet and seconds of arc, from how far the pile is along the course and right of it."""
    east, north = at[0] - corner[0], at[1] - corner[1]
    sine, cosine = end_of((0, 0), azimuth, 1)
    along, right = east * sine + north * cosine, east * cosine - north * sine
    return math.hypot(along, right) - feet, 3600 * math.degrees(math.atan2(right, along))


def is_rounded(shown, exact, unit):
    """The program rounds each corner to a millionth of a foot, which can tip a near tie."""
    return abs(float(shown) - exact) <= 0.501 * unit


def check_candidates(entry, shown, corner, azimuth, feet):
    found = re.findall(r"(\w+) \(.*misfit (\S+) ft(.*)", entry)
    assert sorted(name for name, *_ in found) == sorted(f"P{i}" for i in shown), (entry, shown)
    for name, longer, bearing in found:
        at = piles[int(name[1:])]
        exact = misfit(corner, azimuth, feet, at)
        assert is_rounded(longer, exact[0], 0.01), (entry, exact)
        if at == corner:
            assert bearing == ", with no bearing", entry
            continue
        sign, *parts = re.fullmatch(r" and ([+-])(\d+)°(\d\d)'(\d\d)\"", bearing).groups()
        seconds = sum(int(sign + part) * size for part, size in zip(parts, [3600, 60, 1]))
        assert is_rounded(seconds, exact[1], 1), (entry, exact)


def check_corner(entry, end, is_accepted):
    east, north, source = re.search(r"\n  corner: E (\S+) N (\S+)(.*)$", entry).groups()
    assert is_rounded(east, end[0], 0.01) and is_rounded(north, end[1], 0.01), (entry, end)
    assert source == ("" if is_accepted else " (computed from the call)"), entry


corner, kinds, unresolved = START, set(), []
for number, (line, course, entry) in enumerate(zip(lines, courses, entries), 1):
    verdict, shown, end = judge(corner, *course)
    assert entry.startswith(f"Line {number}: {line}  {verdict}"), (entry, verdict)
    check_candidates(entry, shown, corner, *course)
    check_corner(entry, end, verdict == "accepted")
    corner = end
    kinds.add(verdict.split(":")[0])
    if verdict != "accepted":
        unresolved.append(f"line {number}")

assert len(kinds) == 3, "the deed lacks a kind of outcome"
assert closing == f"900 calls, {len(unresolved)} unresolved: {', '.join(unresolved)}\n", closing
