#!/usr/bin/env python3
"""Checks what the built program prints and draws, using Python's fractions and none of its code."""
import cmath
import itertools
import math
import os
import re
import struct
import subprocess
import zlib
from fractions import Fraction


def run(arguments):
    """Returns the report's section for each set."""
    command = [os.environ["PROGRAM"], *arguments.split()]
    output = subprocess.run(command, check=True, capture_output=True, encoding="utf-8").stdout
    return [part for part in output.split("\n\n") if part.startswith(("SET", "REJECTED"))]


def numbers(pattern, text):
    return [tuple(map(int, found.groups())) for found in re.finditer(pattern, text)]


def screens_of(section):
    """Returns each screen's step, and the width of its tile."""
    return numbers(r"\((-?\d+), (-?\d+)\) +(\d+) px", section)


def is_dot(screen, x, y):
    a, b, _ = screen
    return (x * a + y * b) % (a * a + b * b) == 0 == (y * a - x * b) % (a * a + b * b)


def squared_frequencies(screens, order):
    """Adds up each handful of the screens' frequencies, and squares each distinct sum's length."""
    waves = []
    for ink, (a, b, _) in enumerate(screens):
        area = a * a + b * b
        for x, y in (a, b), (-b, a), (-a, -b), (b, -a):
            waves.append((ink, Fraction(x, area), Fraction(y, area)))

    for count in range(2, order + 1):
        for terms in itertools.combinations_with_replacement(waves, count):
            inks, xs, ys = zip(*terms)
            undoes_itself = any((ink, -x, -y) in terms for ink, x, y in terms)
            if len(set(inks)) > 1 and not undoes_itself:
                yield sum(xs) ** 2 + sum(ys) ** 2


def check_report(dpi, limit, order, inks):
    words = " ".join(f"ink{at}:{lpi}lpi:{angle}" for at, (lpi, angle) in enumerate(inks))
    sections = run(f"--dpi {dpi} --limit {limit} --order {order} --beats 9999 {words}")
    assert len(sections) == 4, sections
    lowest = Fraction("25.4") / (Fraction(limit) * dpi)
    for section in sections:
        screens = screens_of(section)
        [cell] = numbers(r"on the step \((\d+), (\d+)\)", section)
        [(tile,)] = numbers(r"upright square of (\d+) px", section)
        assert len(screens) == len(inks), section
        assert tile == math.lcm(*(screen[2] for screen in screens)), section
        for screen, (lpi, angle) in zip(screens, inks):
            assert is_dot(screen, *cell) and is_dot(screen, screen[2], 0), section
            change = complex(*screen[:2]) / cmath.rect(dpi / lpi, math.radians(angle))
            assert abs(abs(change) - 1) < 0.1 + 1e-9, section
            assert abs(math.degrees(cmath.phase(change))) < 5 + 1e-9, section

        # The report lists one of each sum's four quarter turns.
        squares = sorted(squared_frequencies(screens, order))[::4]
        coarse_count = sum(0 < square < lowest**2 for square in squares)
        assert section.startswith("SET") == (coarse_count == 0), section
        assert section.count("TOO COARSE") == coarse_count, section

        near, exact = section.split("Cancel exactly")
        assert exact.count("\n") == squares.count(0), section
        printed = [float(period) for period in re.findall(r"([\d.]+) mm apart", near)]
        expected = [25.4 / dpi / math.sqrt(square) for square in squares if square > 0]
        assert len(printed) == len(expected), section
        assert all(abs(a - b) < 0.000501 for a, b in zip(printed, expected)), section


def read_rows(path):
    with open(path, "rb") as file:
        data = file.read()

    chunks, at = {}, 8
    while at < len(data):
        end = at + 8 + int.from_bytes(data[at : at + 4], "big")
        assert zlib.crc32(data[at + 4 : end]) == int.from_bytes(data[end : end + 4], "big")
        chunks[data[at + 4 : at + 8]] = data[at + 8 : end]
        at = end + 4

    width, height = struct.unpack(">II", chunks[b"IHDR"][:8])
    lines, stride = zlib.decompress(chunks[b"IDAT"]), 3 * width + 1
    assert len(lines) == stride * height
    return [lines[row * stride + 1 : (row + 1) * stride] for row in range(height)]


def check_image():
    # One ink blocks only red and the other only green, so each has a channel to itself.
    [section] = run("--dpi 300 --limit 6 --sets 1 a:0.8mm:20:#00ffff b:0.8mm:27:#ff00ff")
    rows = read_rows("halftone-proof.png")
    left, top, side = 12, 33, 300

    def is_clear(ink, x, y):
        return rows[top + y][3 * (left + x) + ink] == 255

    pixels = list(itertools.product(range(side), repeat=2))
    for ink, (_, _, tile) in enumerate(screens_of(section)):
        assert tile < side / 2
        assert all(is_clear(ink, x, y) == is_clear(ink, x % tile, y % tile) for x, y in pixels)

    # The strongest slow wave in the bare paper is the beat that was reported.
    paper = [sum(is_clear(0, x, y) and is_clear(1, x, y) for x in range(side)) for y in range(side)]

    def strength(cycles):
        return abs(sum(cmath.rect(n, math.tau * cycles * y / side) for y, n in enumerate(paper)))

    period = side / max(range(1, 20), key=strength) * 25.4 / 300
    assert re.search(r"([\d.]+) mm apart +at (\d+)°", section).groups() == (f"{period:.3f}", "0")


check_report(600, "2.822", 3, [(45, 15), (45, 75), (45, 0), (45, 45)])
check_report(1200, "3.5", 4, [(55, 22.5), (50, 52.5), (45, -7.5)])
check_report(1440, "2", 2, [(40, 100), (42, 200), (35, -35)])
check_image()
