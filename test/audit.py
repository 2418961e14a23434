#!/usr/bin/env python3
"""Checks what the built program prints and draws, using Python's fractions and none of its code."""
import cmath
import itertools
import math
import os
import re
import struct
import subprocess
import zlib
from fractions import Fraction


def run(arguments):
    """Returns the report's section for each set."""
    command = [os.environ["PROGRAM"], *arguments.split()]
    output = subprocess.run(command, check=True, capture_output=True, encoding="utf-8").stdout
    return [part for part in output.split("\n\n") if part.startswith(("SET", "REJECTED"))]


def numbers(pattern, text):
    return [tuple(map(int, found.groups())) for found in re.finditer(pattern, text)]


def screens_of(section):
    """Returns each screen's step, and the width of its tile."""
    return numbers(r"\((-?\d+), (-?\d+)\) +(\d+) px", section)


def is_dot(screen, x, y):
    a, b, _ = screen
    return (x * a + y * b) % (a * a + b * b) == 0 == (y * a - x * b) % (a * a + b * b)


def is_smallest(cell, screens):
    """Whether no whole part of the cell's side, straight or tilted, is a dot of every screen."""
    x, y = cell
    reach = max(abs(a) + abs(b) for a, b, _ in screens)
    for a, b in itertools.product(range(1, reach + 1), range(reach + 1)):
        norm = a * a + b * b
        if norm > 1 and is_dot((a, b, None), x, y):
            part = (x * a + y * b) // norm, (y * a - x * b) // norm
            if all(is_dot(screen, *part) for screen in screens):
                return False

    return True


def on_pixels(cycles):
    """Leaves out the whole cycles for each pixel, which a printer can't show."""
    return cycles - round(cycles)


def squared_frequencies(screens, order):
    """Adds up each handful of the screens' frequencies, and squares each distinct sum's length."""
    waves = []
    for ink, (a, b, _) in enumerate(screens):
        area = a * a + b * b
        for x, y in (a, b), (-b, a), (-a, -b), (b, -a):
            waves.append((ink, Fraction(x, area), Fraction(y, area)))

    for count in range(2, order + 1):
        for terms in itertools.combinations_with_replacement(waves, count):
            inks, xs, ys = zip(*terms)
            undoes_itself = any((ink, -x, -y) in terms for ink, x, y in terms)
            if len(set(inks)) > 1 and not undoes_itself:
                yield on_pixels(sum(xs)) ** 2 + on_pixels(sum(ys)) ** 2


def sum_in(line, screens):
    """Adds up the frequencies that a line names, as in `ink0(1,0) + ink2(-1,1)`."""
    terms = numbers(r"ink(\d+)\((-?\d+),(-?\d+)\)", line)
    assert len(terms) >= 2, line
    x = y = Fraction(0)
    for ink, along, across in terms:
        a, b, _ = screens[ink]
        x += Fraction(along * a - across * b, a * a + b * b)
        y += Fraction(along * b + across * a, a * a + b * b)

    return on_pixels(x), on_pixels(y)


def check_named_sums(section, dpi, lowest):
    """The inks that each line names really do make that beat, or really do cancel."""
    screens = screens_of(section)
    near, exact = section.split("Nearly cancel")[1].split("Cancel exactly")
    beats, cancellations = near.strip().splitlines()[1:], exact.splitlines()[1:]
    assert len(set(beats + cancellations)) == len(beats + cancellations), section
    assert all(sum_in(line, screens) == (0, 0) for line in cancellations), section
    for line in beats:
        x, y = sum_in(line, screens)
        period, angle = re.search(r"([\d.]+) mm apart +at (\d+)°", line).groups()
        assert abs(float(period) - 25.4 / dpi / math.hypot(x, y)) < 0.000501, line
        assert line.endswith("TOO COARSE") == (x * x + y * y < lowest**2), line

        # Bands run at a right angle to their frequency.
        between = (int(angle) - math.degrees(math.atan2(y, x))) % 180
        assert int(angle) < 180 and abs(between - 90) < 0.501, line


def check_table(section, dpi, inks):
    """Each row has its own ink's name, its smallest tile, and its step's true measures."""
    rows = section.splitlines()[2:]
    for at, (screen, (lpi, angle)) in enumerate(zip(screens_of(section), inks)):
        assert not any(is_dot(screen, width, 0) for width in range(1, screen[2])), rows[at]
        step = complex(*screen[:2])
        change = step / cmath.rect(dpi / lpi, math.radians(angle))
        turn = math.degrees(cmath.phase(change))
        stretch = 100 * (abs(change) - 1)
        expected = dpi / abs(step), 25.4 * abs(step) / dpi, stretch, angle + turn, turn
        printed = re.findall(r"[-+]?\d+\.\d+", rows[at])
        assert rows[at].split()[0] == f"ink{at}" and len(printed) == len(expected), rows[at]
        for text, value in zip(printed, expected):
            assert abs(float(text) - value) < 0.501 / 10 ** len(text.split(".")[1]), rows[at]


def ranked_sets(dpi, inks, kept):
    """Lists every set within the default tolerances, with its total drift, nearest first."""
    choices = []
    for at, (lpi, angle) in enumerate(inks):
        ideal = cmath.rect(dpi / lpi, math.radians(angle))
        reach = range(-2 * dpi // lpi, 2 * dpi // lpi)
        steps = [kept[at]] if at in kept else itertools.product(reach, reach)
        changes = {step: complex(*step) / ideal for step in steps}
        choices.append([
            (round(abs(change - 1) * 1e6), step)
            for step, change in changes.items()
            if abs(abs(change) - 1) < 0.1 + 1e-9
            and abs(math.degrees(cmath.phase(change))) < 5 + 1e-9
        ])

    pairs = (zip(*grids) for grids in itertools.product(*choices))
    return sorted((sum(drifts), steps) for drifts, steps in pairs)


def check_ranking(sections, dpi, lowest, order, inks, kept):
    """The sets are the three nearest that pass, and then the nearest of all, if that fails."""

    def passes(candidate):
        squares = squared_frequencies([(*step, None) for step in candidate[1]], order)
        return not any(0 < square < lowest**2 for square in squares)

    def shown(section):
        return section.splitlines()[0], tuple(screen[:2] for screen in screens_of(section))

    ranked = ranked_sets(dpi, inks, kept)
    expected = []
    for at, (drift, steps) in enumerate(itertools.islice(filter(passes, ranked), 3)):
        title = f"SET {at + 1}: recommended, {drift / len(inks) / 1e4:.1f}% from what you asked for"
        expected.append((title, steps))

    if not passes(ranked[0]):
        title = "REJECTED: the nearest grids make bands that are too coarse"
        expected.append((title, ranked[0][1]))

    printed = [shown(section) for section in sections]
    assert printed == expected, (printed, expected)


def check_report(dpi, limit, order, inks, kept={}):
    words = " ".join(f"ink{at}:{lpi}lpi:{angle}" for at, (lpi, angle) in enumerate(inks))
    keeps = " ".join(f"--keep ink{at}:{x},{y}" for at, (x, y) in kept.items())
    sections = run(f"--dpi {dpi} --limit {limit} --order {order} --beats 9999 {keeps} {words}")
    lowest = Fraction("25.4") / (Fraction(limit) * dpi)
    check_ranking(sections, dpi, lowest, order, inks, kept)
    for section in sections:
        check_table(section, dpi, inks)
        check_named_sums(section, dpi, lowest)
        screens = screens_of(section)
        [cell] = numbers(r"on the step \((\d+), (\d+)\)", section)
        [(tile,)] = numbers(r"upright square of (\d+) px", section)
        assert len(screens) == len(inks), section
        assert tile == math.lcm(*(screen[2] for screen in screens)), section
        assert is_smallest(cell, screens), section
        for screen, (lpi, angle) in zip(screens, inks):
            assert is_dot(screen, *cell) and is_dot(screen, screen[2], 0), section
            change = complex(*screen[:2]) / cmath.rect(dpi / lpi, math.radians(angle))
            assert abs(abs(change) - 1) < 0.1 + 1e-9, section
            assert abs(math.degrees(cmath.phase(change))) < 5 + 1e-9, section

        # The report lists one of each sum's four quarter turns.
        squares = sorted(squared_frequencies(screens, order))[::4]
        coarse_count = sum(0 < square < lowest**2 for square in squares)
        assert section.startswith("SET") == (coarse_count == 0), section
        assert section.count("TOO COARSE") == coarse_count, section

        near, exact = section.split("Cancel exactly")
        assert exact.count("\n") == squares.count(0), section
        printed = [float(period) for period in re.findall(r"([\d.]+) mm apart", near)]
        expected = [25.4 / dpi / math.sqrt(square) for square in squares if square > 0]
        assert len(printed) == len(expected), section
        assert all(abs(a - b) < 0.000501 for a, b in zip(printed, expected)), section


def read_rows(path):
    with open(path, "rb") as file:
        data = file.read()

    chunks, at = {}, 8
    while at < len(data):
        end = at + 8 + int.from_bytes(data[at : at + 4], "big")
        assert zlib.crc32(data[at + 4 : end]) == int.from_bytes(data[end : end + 4], "big")
        chunks[data[at + 4 : at + 8]] = data[at + 8 : end]
        at = end + 4

    width, height = struct.unpack(">II", chunks[b"IHDR"][:8])
    lines, stride = zlib.decompress(chunks[b"IDAT"]), 3 * width + 1
    assert len(lines) == stride * height
    return [lines[row * stride + 1 : (row + 1) * stride] for row in range(height)]


def check_image():
    # One ink blocks only red and the other only green, so each has a channel to itself.
    [section] = run("--dpi 300 --limit 6 --sets 1 a:0.8mm:20:#00ffff b:0.8mm:27:#ff00ff")
    rows = read_rows("halftone-proof.png")
    left, top, side = 12, 33, 300

    def is_clear(ink, x, y):
        return rows[top + y][3 * (left + x) + ink] == 255

    pixels = list(itertools.product(range(side), repeat=2))
    for ink, (_, _, tile) in enumerate(screens_of(section)):
        assert tile < side / 2
        assert all(is_clear(ink, x, y) == is_clear(ink, x % tile, y % tile) for x, y in pixels)

    # The strongest slow wave in the bare paper is the beat that was reported.
    paper = [sum(is_clear(0, x, y) and is_clear(1, x, y) for x in range(side)) for y in range(side)]

    def strength(cycles):
        return abs(sum(cmath.rect(n, math.tau * cycles * y / side) for y, n in enumerate(paper)))

    period = side / max(range(1, 20), key=strength) * 25.4 / 300
    assert re.search(r"([\d.]+) mm apart +at (\d+)°", section).groups() == (f"{period:.3f}", "0")


def check_fine_image():
    """On a fine grid, the slowest bands in the image are slower than any plain sum of frequencies."""
    [section] = run("--dpi 300 --order 4 --sets 1 a:73lpi:14:black b:73lpi:76:black")
    assert screens_of(section) == [(4, 1, 17), (1, 4, 17)], section
    left, top, side = 8, 22, 170
    rows = read_rows("halftone-proof.png")[top : top + side]
    paper = [row[3 * left : 3 * (left + side) : 3].count(255) / side for row in rows]

    def strength(cycles):
        wave = sum(cmath.rect(n, math.tau * cycles * y / side) for y, n in enumerate(paper))
        return 2 * abs(wave) / side

    slowest = next(cycles for cycles in range(1, side) if strength(cycles) > 0.01)
    period = side / slowest * 25.4 / 300
    assert re.search(r"([\d.]+) mm apart +at \d+°", section)[1] == f"{period:.3f}", (period, section)


check_report(600, "2.822", 3, [(45, 15), (45, 75), (45, 0), (45, 45)])
check_report(1200, "3.5", 4, [(55, 22.5), (50, 52.5), (45, -7.5)])
check_report(1440, "2", 2, [(40, 100), (42, 200), (35, -35)])
check_report(600, "2.2", 6, [(45, 15), (50, 50)])
check_report(300, "5", 4, [(100, 18), (25, 0), (30, 45)])
check_report(1200, "3.5", 4, [(55, 22.5), (50, 52.5), (45, -7.5)], {2: (28, -5)})
check_report(1440, "2", 2, [(40, 100), (42, 200), (35, -35)], {2: (35, -24), 0: (-5, 36)})
burned = {0: (13, 4), 1: (3, 15), 2: (11, 10)}
check_report(600, "3.175", 3, [(40, 15), (40, 75), (40, 45), (40, 0)], burned)
check_report(600, "3.175", 3, [(40, 15), (40, 75), (40, 45)], burned)
check_image()
check_fine_image()
