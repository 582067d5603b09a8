#!/usr/bin/env python3
"""Runs the largest round that's allowed through the built server: 99 sketches, 24 roles and a
picture of nearly 10 MB. After a kill and a restart, its results have to match a plain recount."""
import random
from collections import Counter

from pngs import noisy_png
from studio import Server, admin, join, new_round, pin_all, play_out

ROLES = [f"Role {letter}" for letter in "ABCDEFGHIJKLMNOPQRSTUVWX"]
NUMBERS = range(1, 100)
GUESSERS, TIMES, MAGNET_ROLES = 8, 2, 3


def play_round(intended, sheets, picture):
    director, artist = admin(), join("artist", "Art")
    round_id = new_round(director, ROLES, times=TIMES, magnet_roles=MAGNET_ROLES)
    pins = pin_all(artist, round_id, intended)
    artist.upload(pins[0], picture)
    guessers = [join(f"guesser{i}", "Audio") for i in range(len(sheets))]
    play_out(director, round_id, pins, dict(zip(guessers, sheets)))
    return director, round_id


def check(results, intended, sheets):
    given = {number: Counter(sheet[number] for sheet in sheets) for number in NUMBERS}
    assert results["counted"] == len(sheets)
    assert [Counter(it["counts"]) for it in results["outcomes"]] == list(given.values())

    def is_taken_for(number, role):
        return role != intended[number] and given[number][role] >= TIMES

    pairs = [
        (a, b)
        for a in NUMBERS
        for b in NUMBERS
        if a < b and is_taken_for(a, intended[b]) and is_taken_for(b, intended[a])
    ]
    flagged = [(it["first"]["number"], it["second"]["number"]) for it in results["pairs"]]
    assert pairs and sorted(flagged) == pairs

    drawn = {role: sorted({intended[n] for n in NUMBERS if is_taken_for(n, role)}) for role in ROLES}
    magnets = {role: others for role, others in drawn.items() if len(others) >= MAGNET_ROLES}
    assert magnets and {it["role"]: it["drawn_from"] for it in results["magnets"]} == magnets
    sizes = [len(it["drawn_from"]) for it in results["magnets"]]
    assert sizes == sorted(sizes, reverse=True)


def main():
    random.seed(1)
    intended = {number: random.choice(ROLES) for number in NUMBERS}
    sheets = [{number: random.choice(ROLES) for number in NUMBERS} for _ in range(GUESSERS)]
    picture = noisy_png(3_150, 3_150)

    with Server() as server:
        director, round_id = play_round(intended, sheets, picture)
        server.kill_and_restart()

        results = director.call("results/of", round_id=round_id)
        check(results, intended, sheets)
        picture_id = results["outcomes"][0]["card"]["picture_id"]
        assert director.request("GET", f"/pictures/{round_id}/{picture_id}") == picture


if __name__ == "__main__":
    main()
