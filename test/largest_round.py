#!/usr/bin/env python3
"""Runs the largest round that's allowed through the built server: 99 sketches, 24 roles and a
picture of nearly 10 MB. After a kill and a restart, its results have to match a plain recount."""
import random
import struct
import zlib
from collections import Counter
from concurrent.futures import ThreadPoolExecutor

from studio import PASSWORD, Person, join, start_server, wait_for_log

ROLES = [f"Role {letter}" for letter in "ABCDEFGHIJKLMNOPQRSTUVWX"]
NUMBERS = range(1, 100)
GUESSERS, TIMES, MAGNET_ROLES = 8, 2, 3


def noisy_png(side):
    def chunk(name, body):
        return struct.pack(">I", len(body)) + name + body + struct.pack(">I", zlib.crc32(name + body))

    pixels = b"".join(b"\0" + random.randbytes(side) for _ in range(side))
    header = chunk(b"IHDR", struct.pack(">IIBBBBB", side, side, 8, 0, 0, 0, 0))
    return b"\x89PNG\r\n\x1a\n" + header + chunk(b"IDAT", zlib.compress(pixels, 0)) + chunk(b"IEND", b"")


def play_round(intended, sheets, picture):
    director = Person()
    director.call("account/sign_in", email="admin@example.com", password=PASSWORD)
    thresholds = {"times": TIMES, "magnet_roles": MAGNET_ROLES}
    setup = {"title": "Everyone", "roles": ROLES, "thresholds": thresholds}
    round_id = director.call("directing/create", setup=setup)

    artist = join("artist", "Art")
    pins = [
        artist.call("sketches/pin", round_id=round_id, number=number, intent={"role": role})
        for number, role in intended.items()
    ]
    artist.upload(pins[0], picture)
    director.call("directing/open", id=round_id, wall=pins)

    def answer(guesser, sheet):
        for pin in pins:
            guesser.call("guessing/choose", pin=pin, role=sheet[pin["number"]])

    guessers = [join(f"guesser{i}", "Audio") for i in range(len(sheets))]
    with ThreadPoolExecutor(len(sheets)) as pool:
        list(pool.map(answer, guessers, sheets))
    director.call("directing/close", id=round_id)
    return director, round_id


def check(results, intended, sheets):
    given = {number: Counter(sheet[number] for sheet in sheets) for number in NUMBERS}
    assert results["counted"] == len(sheets)
    assert [Counter(it["counts"]) for it in results["outcomes"]] == list(given.values())

    def is_taken_for(number, role):
        return role != intended[number] and given[number][role] >= TIMES

    pairs = [
        (a, b)
        for a in NUMBERS
        for b in NUMBERS
        if a < b and is_taken_for(a, intended[b]) and is_taken_for(b, intended[a])
    ]
    flagged = [(it["first"]["number"], it["second"]["number"]) for it in results["pairs"]]
    assert pairs and sorted(flagged) == pairs

    drawn = {role: sorted({intended[n] for n in NUMBERS if is_taken_for(n, role)}) for role in ROLES}
    magnets = {role: others for role, others in drawn.items() if len(others) >= MAGNET_ROLES}
    assert magnets and {it["role"]: it["drawn_from"] for it in results["magnets"]} == magnets
    sizes = [len(it["drawn_from"]) for it in results["magnets"]]
    assert sizes == sorted(sizes, reverse=True)


def main():
    random.seed(1)
    intended = {number: random.choice(ROLES) for number in NUMBERS}
    sheets = [{number: random.choice(ROLES) for number in NUMBERS} for _ in range(GUESSERS)]
    picture = noisy_png(3_150)

    server = start_server()
    try:
        wait_for_log(r"ready \d+")
        director, round_id = play_round(intended, sheets, picture)
        server.kill()
        server.wait()
        server = start_server()
        wait_for_log(r"ready \d+")

        results = director.call("results/of", round_id=round_id)
        check(results, intended, sheets)
        picture_id = results["outcomes"][0]["card"]["picture_id"]
        assert director.request("GET", f"/pictures/{round_id}/{picture_id}") == picture
    finally:
        server.kill()
        server.wait()


if __name__ == "__main__":
    main()
