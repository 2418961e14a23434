#!/usr/bin/env python3
"""Checks the built program's films against README.md and NOTES.md, using none of its code."""
import os
import random
import re
import shutil
import struct
import subprocess
import tempfile
import time
import zlib
from fractions import Fraction
from pathlib import Path


def run(*arguments):
    command = [os.environ["PROGRAM"], *arguments]
    return subprocess.run(command, capture_output=True, errors="replace")


def rounded(fraction):
    return int(fraction + Fraction(1, 2))


def chunk(kind, body):
    return struct.pack(">I", len(body)) + kind + body + struct.pack(">I", zlib.crc32(kind + body))


def png(width, height, depth, color_type, lines):
    header = struct.pack(">IIBBBBB", width, height, depth, color_type, 0, 0, 0)
    chunks = chunk(b"IHDR", header) + chunk(b"IDAT", zlib.compress(lines, 1)) + chunk(b"IEND", b"")
    return b"\x89PNG\r\n\x1a\n" + chunks


def filtered(rows, pixel_size, rng):
    lines = bytearray()
    for row, above in zip(rows, [bytes(len(rows[0]))] + rows):
        kind = rng.randrange(5)
        lines.append(kind)
        for byte, a, b, c in zip(row, bytes(pixel_size) + row, above, bytes(pixel_size) + above):
            paeth = min(a, b, c, key=lambda guess: abs(a + b - c - guess))
            lines.append((byte - (0, a, b, (a + b) // 2, paeth)[kind]) % 256)

    return lines


def random_separation(width, height, rng):
    """Returns a file of any kind, and its rows of tones."""
    kind = rng.choice(["P2", "P5", 0, 2, 4, 6])
    top = rng.choice([1, 7, 255, 256, 65535] if kind in ("P2", "P5") else [255, 65535])
    has_alpha, grays, size = kind in (4, 6), 3 if kind in (2, 6) else 1, 1 + (top > 255)
    pixels = [
        [(rng.randint(0, top), rng.randint(0, top) if has_alpha else top) for _ in range(width)]
        for _ in range(height)
    ]
    tones = [[(1 - Fraction(v, top)) * Fraction(a, top) for v, a in row] for row in pixels]
    samples = [[s for v, a in row for s in [v] * grays + [a] * has_alpha] for row in pixels]
    rows = [b"".join(s.to_bytes(size, "big") for s in row) for row in samples]
    header = f"{kind} {width} {height} {top}\n".encode()
    if kind == "P2":
        return header + " ".join(str(s) for row in samples for s in row).encode(), tones
    if kind == "P5":
        return header + b"".join(rows), tones

    lines = filtered(rows, (grays + has_alpha) * size, rng)
    return png(width, height, 8 * size, kind, lines), tones


def read_film(path, dpi):
    """Returns its rows, with "0" for black."""
    file = Path(path).read_bytes()
    width, height = struct.unpack(">II", file[16:24])
    per_meter = rounded(dpi / Fraction("0.0254"))
    assert file[24:29] == bytes([1, 0, 0, 0, 0])
    assert file[33:54] == chunk(b"pHYs", struct.pack(">IIB", per_meter, per_meter, 1))
    assert file[54:] == chunk(b"IDAT", file[62:-16]) + chunk(b"IEND", b"")
    lines, size = zlib.decompress(file[62:-16]), 1 + (width + 7) // 8
    assert len(lines) == height * size and not any(lines[::size])
    numbers = (int.from_bytes(lines[at : at + size], "big") for at in range(0, len(lines), size))
    return [f"{number:0{8 * size}b}"[8 : 8 + width] for number in numbers]


def ranker(a, b):
    """Returns a function that gives any pixel's rank in its dot."""
    area, reach, ranks = a * a + b * b, abs(a) + abs(b), {}

    def place(x, y):
        return (x * a + y * b) % area, (y * a - x * b) % area

    around = range(-reach, reach + 1)
    for _, y, x in sorted((x * x + y * y, y, x) for x in around for y in around):
        is_halfway_to_next_dot = area in (2 * (x * a + y * b), 2 * (y * a - x * b))
        if not is_halfway_to_next_dot:
            ranks.setdefault(place(x, y), len(ranks))

    assert len(ranks) == area
    return lambda x, y: ranks[place(x, y)]


def check_random_job(seed):
    rng = random.Random(seed)
    dpi, use, mm = rng.randint(72, 400), rng.randint(1, 3), f"{rng.uniform(5, 9):.3f}"
    columns, rows = rng.choice([(rng.randint(2, 9), rng.randint(1, 4)), (150, 40)])
    inks = [f"{name}:{dpi / rng.uniform(4, 20)}lpi:{rng.randint(-360, 360)}" for name in "abc"]
    tones = {}
    for number in 1, 3:
        file, tones[number] = random_separation(columns, rows, rng)
        Path(f"gray{number}").write_bytes(file)

    options = f"--dpi {dpi} --limit 9999 --spacing-tolerance 30 --angle-tolerance 20"
    job = f"--width {mm} --films new/{seed} --separation c:gray3 --separation a:gray1"
    result = run(*options.split(), *job.split(), f"--use={use}", *inks)
    assert result.returncode == 0, (seed, result.stderr)
    steps = re.findall(r"\((-?\d+), (-?\d+)\) +\d+ px", result.stdout.split(f"SET {use}:")[1])

    width = rounded(Fraction(mm) * dpi / Fraction("25.4"))
    height, margin = rounded(Fraction(width * rows, columns)), rounded(Fraction(dpi, 2))
    sides = []
    for number in tones:
        film = read_film(f"new/{seed}/film-{number}.png", dpi)
        assert (len(film[0]), len(film)) == (width + 2 * margin, height + 2 * margin), seed
        a, b = map(int, steps[number - 1])
        rank = ranker(a, b)
        shares = [[rounded(tone * (a * a + b * b)) for tone in row] for row in tones[number]]
        under = [int((x + Fraction(1, 2)) * columns / width) for x in range(width)]
        for y in range(height):
            share = shares[int((y + Fraction(1, 2)) * rows / height)]
            expected = "".join("10"[rank(x, -y) < share[under[x]]] for x in range(width))
            assert film[margin + y] == "1" * margin + expected + "1" * margin, (seed, number, y)

        between = ["0" in row[margin:-margin] for row in film]
        assert not any(between[:margin]) and not between[-margin] and any(between[-margin:]), seed
        sides.append([row[:margin] + row[-margin:] for row in film])

    assert sides[0] == sides[1] and sides[0][margin // 2][margin // 2] == "0", seed

    # Keeping the set's steps, in any order, gives its films again.
    films = {path: path.read_bytes() for path in Path(f"new/{seed}").iterdir()}
    shutil.rmtree(f"new/{seed}")
    keeps = [f"--keep={name}:{x},{y}" for name, (x, y) in zip("abc", steps)]
    again = run(*options.split(), *job.split(), *rng.sample(keeps, 3), *inks)
    assert re.findall(r"^(SET \d+|REJECTED|Only)", again.stdout, re.M) == ["SET 1"], seed
    assert all(path.read_bytes() == film for path, film in films.items()), seed


def small_job():
    """Writes a separation named gray, and returns the arguments that make its film."""
    Path("gray").write_text("P2 1 1 2 1")
    return "--dpi 300 a:30lpi:15 b:30lpi:45 --width 5 --separation a:gray".split()


def check_clashes():
    """Links and odd names, on a real disk."""
    job = small_job()
    os.mkdir("links")
    os.symlink("../gray", "links/film-1.png")
    os.symlink("later/film-1.png", "to_later")
    odd = os.fsdecode(b"odd\t\xff")
    for arguments in [
        ["--films", "links"],
        ["--proof", os.path.abspath("links/film-1.png")],
        ["--films", "later", "--proof", "to_later"],
        ["--films", "later", "--proof", "later/../later/film-1.png"],
        ["--films", odd, "--proof", f"{odd}/film-1.png"],
    ]:
        before = sorted(os.listdir())
        result = run(*job, *arguments)
        assert (result.returncode, result.stdout) == (2, ""), (arguments, result.stderr)
        assert "would replace" in result.stderr and sorted(os.listdir()) == before, arguments


def check_taken_names():
    """A link takes a film's name too, wherever it leads."""
    Path("elsewhere").write_text("old")
    job = small_job() + ["--films", "taken"]
    for target in "../elsewhere", "missing", "film-1.png":
        os.mkdir("taken")
        os.symlink(target, "taken/film-1.png")
        result = run(*job, "--proof", "taken/proof.png")
        assert (result.returncode, result.stdout) == (2, ""), (target, result.stderr)
        assert "--replace" in result.stderr and os.listdir("taken") == ["film-1.png"], target
        assert run(*job, "--replace").returncode == 3 and Path("elsewhere").read_text() == "old"
        shutil.rmtree("taken")


def check_four_a3_films():
    rng = random.Random(0)
    Path("a3.png").write_bytes(png(7016, 9922, 8, 0, (b"\4" + rng.randbytes(7016)) * 9922))
    inks = "c:45lpi:15 m:45lpi:75 y:45lpi:0 k:45lpi:45".split()
    start = time.monotonic()
    result = run("--dpi=600", "--width=297", *inks, *(f"--separation={n}:a3.png" for n in "cmyk"))
    seconds = time.monotonic() - start
    print(f"Four A3 films took {seconds:.1f} s.")
    assert result.returncode == 0 and result.stdout.count(": 7616 by 10522 px.") == 4
    assert seconds < 60


def in_empty_folder(check, *arguments):
    """Keeps one check from relying on files that another has left."""
    top = os.getcwd()
    with tempfile.TemporaryDirectory(dir=top) as folder:
        os.chdir(folder)
        try:
            check(*arguments)
        finally:
            os.chdir(top)


for seed in range(60):
    in_empty_folder(check_random_job, seed)

in_empty_folder(check_four_a3_films)
in_empty_folder(check_clashes)
in_empty_folder(check_taken_names)
