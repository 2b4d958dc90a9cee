#!/usr/bin/env python3
"""Retraces 900 calls among half a million monuments, and checks each one against a plain model.

That covers its verdict, the monuments shown, their misfits, its corner and the closing line. The
deed is run as it is, then with a declination to find and to allow for, and then with notes."""
import math
import os
import random
import re
import statistics
import subprocess

TOLERANCE = 2.0
DECLINATION = -8_105  # In seconds, with east positive.
FEET_IN = {"chains": 66, "rods": 16.5, "links": 0.66, "feet": 1}
OTHER_KINDS = ["iron pin", "white oak, blazed", "stone wall corner", "cedar post by the stone pile"]
START = (75_000.0, 75_000.0)
rng, witness_rng = random.Random(1), random.Random(2)


def end_of(corner, azimuth, feet):
    angle = math.radians(azimuth)
    return corner[0] + feet * math.sin(angle), corner[1] + feet * math.cos(angle)


def anywhere():
    return round(rng.uniform(0, 150_000), 2), round(rng.uniform(0, 150_000), 2)


def witnessed(name):
    """Gives half of all names a witness, which the model ignores."""
    if witness_rng.random() < 0.5:
        return name
    figures = witness_rng.choice(["{}", "{}.5", "{},320", "{} 1/2", "{}½"]).format(witness_rng.randint(1, 99))
    distance = figures + witness_rng.choice(["", " "]) + witness_rng.choice([*FEET_IN, "ft.", "Lks"])
    return f"{name} {distance} west of a {witness_rng.choice(['stone pile', *OTHER_KINDS])}"


# Each call has a stone pile near its end, which is sometimes out of tolerance. Strays make rivals.
piles = [anywhere() for _ in range(3_000)]
courses, lines, corner = [], [], START
for _ in range(900):
    meridian, side, whole_degrees = rng.choice("NS"), rng.choice("EW"), rng.randint(0, 90)
    minutes, seconds = divmod(rng.randrange(3600) if whole_degrees < 90 else 0, 60)
    degrees = whole_degrees + minutes / 60 + seconds / 3600
    unit = rng.choice(list(FEET_IN))
    amount = round(rng.uniform(100, 3_000) / FEET_IN[unit], 2)
    azimuth = {"NE": degrees, "SE": 180 - degrees, "SW": 180 + degrees, "NW": -degrees}[meridian + side]
    feet = amount * FEET_IN[unit]
    courses.append((azimuth, feet))
    phrase = witnessed("the old stone pile")
    angle = f"{whole_degrees} degrees {minutes}' {seconds}\""
    lines.append(f"thence {meridian} {angle} {side} {amount} {unit} to {phrase}\n")
    corner = end_of(corner, azimuth, feet)
    piles.append(tuple(round(n + rng.uniform(-1.2, 1.2), 2) for n in corner))

with open("county.csv", "w", encoding="utf-8") as catalog:
    catalog.write("id,easting,northing,description\n")
    for i, (east, north) in enumerate(piles):
        catalog.write(f'P{i},{east},{north},"{witnessed("pile of stones")}"\n')
    for i in range(500_000):
        east, north = anywhere()
        catalog.write(f'X{i},{east},{north},"{witnessed(rng.choice(OTHER_KINDS))}"\n')


def is_on_bearing(corner, azimuth, feet, at, allowed):
    if allowed is None or at == corner or math.dist(end_of(corner, azimuth, feet), at) <= TOLERANCE:
        return True
    return abs(round(misfit(corner, azimuth, feet, at)[1])) <= allowed


def judge(corner, azimuth, feet, allowed, noted):
    """Returns a call's verdict, the piles that it shows, those off the bearing, and where it ends."""
    end = end_of(corner, azimuth, feet)
    if noted is not None and noted >= len(piles):
        return f"no match: the catalog has no monument P{noted}\n", [], [], end
    candidates = range(len(piles)) if noted is None else [noted]
    in_ring = [i for i in candidates if abs(math.dist(corner, piles[i]) - feet) <= TOLERANCE]
    agreeing = [i for i in in_ring if is_on_bearing(corner, azimuth, feet, piles[i], allowed)]
    off = [i for i in in_ring if i not in agreeing]
    if len(agreeing) == 1:
        return "accepted", agreeing, off, piles[agreeing[0]]
    if agreeing:
        return f"ambiguous: {len(agreeing)} candidates", agreeing, off, end
    if noted is not None:
        return "no match", [noted], off, end
    sought = [i for i, at in enumerate(piles) if math.dist(corner, at) <= 2 * (feet + TOLERANCE)]
    return "no match", sorted(sought, key=lambda i: math.dist(end, piles[i]))[:1], off, end


def misfit(corner, azimuth, feet, at):
    """Returns feet and seconds of arc, from how far the pile is along the course and right of it."""
    east, north = at[0] - corner[0], at[1] - corner[1]
    sine, cosine = end_of((0, 0), azimuth, 1)
    along, right = east * sine + north * cosine, east * cosine - north * sine
    return math.hypot(along, right) - feet, 3600 * math.degrees(math.atan2(right, along))


def is_rounded(shown, exact, unit):
    """The program rounds each corner to a millionth of a foot, which can tip a near tie."""
    return abs(float(shown) - exact) <= 0.501 * unit


def check_candidates(entry, shown, corner, azimuth, feet):
    found = re.findall(r"(\w+) \(.*misfit (\S+) ft(.*)", entry)
    assert sorted(name for name, *_ in found) == sorted(f"P{i}" for i in shown), (entry, shown)
    for name, longer, bearing in found:
        at = piles[int(name[1:])]
        exact = misfit(corner, azimuth, feet, at)
        assert is_rounded(longer, exact[0], 0.01), (entry, exact)
        if at == corner:
            assert bearing == ", with no bearing", entry
            continue
        sign, *parts = re.fullmatch(r" and ([+-])(\d+)°(\d\d)'(\d\d)\"", bearing).groups()
        seconds = sum(int(sign + part) * size for part, size in zip(parts, [3600, 60, 1]))
        assert is_rounded(seconds, exact[1], 1), (entry, exact)


def check_corner(entry, end, is_accepted):
    east, north, source = re.search(r"\n  corner: E (\S+) N (\S+)(.*)$", entry).groups()
    assert is_rounded(east, end[0], 0.01) and is_rounded(north, end[1], 0.01), (entry, end)
    assert source == ("" if is_accepted else " (computed from the call)"), entry


def angle_text(seconds):
    return f"{seconds // 3600}°{seconds // 60 % 60:02}'{seconds % 60:02}\""


def declination_text(seconds):
    return f"{angle_text(abs(seconds))} {'W' if seconds < 0 else 'E'}"


def bearing_text(azimuth):
    seconds, right = round(azimuth * 3600) % 1_296_000, 324_000
    east, north = end_of((0, 0), seconds / 3600, 1)
    angle = min(seconds % (2 * right), -seconds % (2 * right))
    return f"{'S' if north < -1e-9 else 'N'} {angle_text(angle)} {'W' if east < -1e-9 else 'E'}"


def check_run(lines, courses, declination=None, allowed=None):
    """Takes both options in seconds. Returns the kinds of verdict, and the declination that fits."""
    options = ["--catalog", "county.csv", "--from", "%s,%s" % START, "--tolerance", f"{TOLERANCE} feet"]
    if declination is not None:
        options += ["--declination", declination_text(declination)]
    if allowed is not None:
        options += ["--bearing-tolerance", angle_text(allowed)]
    run = subprocess.run(
        [os.environ["PROGRAM"], *options], input="".join(lines), capture_output=True, encoding="utf-8"
    )
    assert (run.returncode, run.stderr) == (1, ""), run.stderr
    _, *entries, closing = run.stdout.split("\n\n")
    advice = None if (declination, allowed) == (None, None) else entries.pop()
    assert len(entries) == len(lines), len(entries)

    corner, is_computed, kinds, unresolved, turns = START, False, set(), [], []
    for number, (line, (written, feet), entry) in enumerate(zip(lines, courses, entries), 1):
        azimuth = written + (declination or 0) / 3600
        note = re.search(r"\[use P(\d+)\]", line)
        verdict, shown, off, end = judge(corner, azimuth, feet, allowed, int(note[1]) if note else None)
        assert entry.count(", by id, " if note else ", score ") == len(shown) + len(off), entry
        run_as = "" if declination is None else f"  run as: {bearing_text(azimuth)}\n"
        assert entry.startswith(f"Line {number}: {line}{run_as}  {verdict}"), (entry, verdict)
        findings, _, rest = entry.partition("\n    off the bearing: ")
        check_candidates(findings, shown, corner, azimuth, feet)
        check_candidates(rest, off, corner, azimuth, feet)
        check_corner(entry, end, verdict == "accepted")
        if verdict != "accepted":
            unresolved.append(f"line {number}")
        elif feet >= 100 and end != corner and not is_computed:
            turns.append(round(misfit(corner, written, feet, end)[1]))
        corner, is_computed = end, verdict != "accepted"
        kinds.add(verdict.split(":")[0])

    assert closing == f"900 calls, {len(unresolved)} unresolved: {', '.join(unresolved)}\n", closing
    median = statistics.median_low(turns)
    assert advice in (None, f"Declination that fits: {declination_text(median)} ({len(turns)} lines)"), advice
    return kinds, median


kinds, _ = check_run(lines, courses)
assert len(kinds) == 3, "the deed lacks a kind of outcome"

# The same deed by an old compass: a first run finds its declination, and a second one uses that.
old_courses = [(azimuth - DECLINATION / 3600, feet) for azimuth, feet in courses]
old_lines = [
    re.sub(r"[NS] .*?\" [EW]", bearing_text(azimuth), line, count=1)
    for line, (azimuth, _) in zip(lines, old_courses)
]
_, found = check_run(old_lines, old_courses, allowed=10 * 3600)
assert abs(found - DECLINATION) <= 60, found
check_run(old_lines, old_courses, declination=found, allowed=3 * 60)

# It takes a wide bearing tolerance to make a stray a rival.
kinds, _ = check_run(old_lines, old_courses, declination=found, allowed=30 * 3600)
assert len(kinds) == 3, "the deed lacks a kind of outcome"

# Most notes name the call's own pile. Others name a stray, or an id that the catalog lacks.
noted_lines = []
for i, line in enumerate(old_lines):
    noted = rng.choices([3_000 + i, rng.randrange(3_000), len(piles) + i, None], [30, 1, 1, 8])[0]
    noted_lines.append(line if noted is None else f"{line[:-1]} [use P{noted}]\n")
for allowed in [None, 3 * 60]:
    kinds, _ = check_run(noted_lines, old_courses, declination=found, allowed=allowed)
    assert {"accepted", "no match"} <= kinds, "the deed lacks a kind of outcome"
