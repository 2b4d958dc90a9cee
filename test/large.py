#!/usr/bin/env python3
"""Retraces 900 calls among half a million monuments, and checks each one against a plain model."""
import math
import os
import random
import re
import subprocess

TOLERANCE = 2.0
FEET_IN = {"chains": 66, "rods": 16.5, "links": 0.66, "feet": 1}
OTHER_KINDS = ["iron pin", "white oak, blazed", "stone wall corner", "cedar post by the stone pile"]
START = (75_000.0, 75_000.0)
rng, witness_rng = random.Random(1), random.Random(2)


def end_of(corner, azimuth, feet):
    angle = math.radians(azimuth)
    return corner[0] + feet * math.sin(angle), corner[1] + feet * math.cos(angle)


def anywhere():
    return round(rng.uniform(0, 150_000), 2), round(rng.uniform(0, 150_000), 2)


def witnessed(name):
    """Gives half of all names a witness, which the model ignores."""
    if witness_rng.random() < 0.5:
        return name
    figures = witness_rng.choice(["{}", "{}.5", "{},320", "{} 1/2", "{}½"]).format(witness_rng.randint(1, 99))
    distance = figures + witness_rng.choice(["", " "]) + witness_rng.choice([*FEET_IN, "ft.", "Lks"])
    return f"{name} {distance} west of a {witness_rng.choice(['stone pile', *OTHER_KINDS])}"


# Each call has a stone pile near its end, which is sometimes out of tolerance. Strays make rivals.
piles = [anywhere() for _ in range(3_000)]
courses, lines, corner = [], [], START
for _ in range(900):
    meridian, side, degrees = rng.choice("NS"), rng.choice("EW"), rng.randint(0, 90)
    unit = rng.choice(list(FEET_IN))
    amount = round(rng.uniform(100, 3_000) / FEET_IN[unit], 2)
    azimuth = {"NE": degrees, "SE": 180 - degrees, "SW": 180 + degrees, "NW": -degrees}[meridian + side]
    feet = amount * FEET_IN[unit]
    courses.append((azimuth, feet))
    phrase = witnessed("the old stone pile")
    lines.append(f"thence {meridian} {degrees} degrees {side} {amount} {unit} to {phrase}\n")
    corner = end_of(corner, azimuth, feet)
    piles.append(tuple(round(n + rng.uniform(-1.2, 1.2), 2) for n in corner))

with open("county.csv", "w", encoding="utf-8") as catalog:
    catalog.write("id,easting,northing,description\n")
    for i, (east, north) in enumerate(piles):
        catalog.write(f'P{i},{east},{north},"{witnessed("pile of stones")}"\n')
    for i in range(500_000):
        east, north = anywhere()
        catalog.write(f'X{i},{east},{north},"{witnessed(rng.choice(OTHER_KINDS))}"\n')

expected, corner = [], START
for azimuth, feet in courses:
    agreeing = [i for i, at in enumerate(piles) if abs(math.dist(corner, at) - feet) <= TOLERANCE]
    if len(agreeing) == 1:
        expected.append(f"accepted: P{agreeing[0]}")
        corner = piles[agreeing[0]]
    else:
        expected.append(f"ambiguous: {len(agreeing)}" if agreeing else "no match")
        corner = end_of(corner, azimuth, feet)
assert len({outcome.split(":")[0] for outcome in expected}) == 3, "the deed lacks a kind of outcome"

options = ["--catalog", "county.csv", "--from", "%s,%s" % START, "--tolerance", f"{TOLERANCE} feet"]
run = subprocess.run(
    [os.environ["PROGRAM"], *options], input="".join(lines), capture_output=True, encoding="utf-8"
)
assert (run.returncode, run.stderr) == (1, ""), run.stderr
reported = re.findall(r"^  (accepted: \w+|ambiguous: \d+|no match)", run.stdout, re.MULTILINE)
assert len(reported) == len(expected), len(reported)
for line, got, wanted in zip(lines, reported, expected):
    assert got == wanted, f"{line}: expected {wanted}, but got {got}"
