#!/usr/bin/env python3
"""Runs three passes of 99 sketches through the built server. After a kill and a restart, each
comparison and the artist's own page have to match a plain recount, written from NOTES.md. So
does the artist's list of what's left to redraw, while each later pass is being pinned."""
import random
from fractions import Fraction

from studio import Server, admin, join, new_round, pin_all, play_out

ROLES = [f"Role {letter}" for letter in "ABCDEFGHIJKLMNOPQRSTUVWX"]
NUMBERS = range(1, 100)
IN_USE = ROLES[:5]  # With so few, thousands of pairs are confused.


class Pass:
    """`originals` and `intended` are by number, and `sheets` has each guesser's guesses."""

    def __init__(self, earlier, guessers, times):
        self.earlier, self.times = earlier, times
        self.originals = {n: random.choice(NUMBERS) for n in NUMBERS[1:]} if earlier else {}
        self.intended = {n: random.choice(IN_USE) for n in NUMBERS}
        self.intended |= {n: earlier.intended[original] for n, original in self.originals.items()}
        self.sheets = {who: {n: random.choice(IN_USE) for n in NUMBERS} for who in guessers}

    def play(self, director, artist):
        self.id = new_round(director, ROLES, self.earlier and self.earlier.id, times=self.times)
        pins = pin_all(artist, self.id, self.intended, self.originals)
        if self.earlier:
            check_to_redraw(artist.call("reminders/mine", round_id=self.id), self)
        play_out(director, self.id, pins, self.sheets)

    def given(self, number, role):
        return sum(sheet[number] == role for sheet in self.sheets.values())

    def figures(self, number):
        return number, self.given(number, self.intended[number]), len(self.sheets)

    def mix_ups(self, a, b):
        return self.given(a, self.intended[b]), self.given(b, self.intended[a])

    def is_flagged(self, a, b):
        return self.intended[a] != self.intended[b] and min(self.mix_ups(a, b)) >= self.times

    def flagged(self):
        return [(a, b) for a in NUMBERS for b in NUMBERS if a < b and self.is_flagged(a, b)]

    def is_misread(self, number):
        return max(self.given(number, role) for role in ROLES) > self.given(number, self.intended[number])

    def redraws_of(self, original):
        return [n for n, of in self.originals.items() if of == original]

    def change(self, number):
        before, after = self.earlier.figures(self.originals[number]), self.figures(number)
        points = 100 * (Fraction(*after[1:]) - Fraction(*before[1:]))
        return "better" if points >= 20 else "worse" if points <= -20 else "same"

    def retests(self, *pair):
        firsts, seconds = map(self.redraws_of, pair)
        return [(a, b, *self.mix_ups(a, b), self.finding(a, b)) for a in firsts for b in seconds]

    def finding(self, a, b):
        if self.is_flagged(a, b):
            return "still_confused"
        return "one_way" if max(self.mix_ups(a, b)) >= self.times else "came_apart"

    def history(self, number):
        if number not in self.originals:
            return []
        original = self.originals[number]
        return self.earlier.history(original) + [self.earlier.figures(original)]


def figures(version):
    return version["card"]["pin"]["number"], version["right"], version["counted"]


def sides(pair, field):
    return pair["first"][field], pair["second"][field]


def check_comparison(sent, now):
    was = now.earlier
    assert sent["returning"] == len(now.sheets.keys() & was.sheets.keys())
    assert [(figures(it["before"]), figures(it["after"]), it["change"]) for it in sent["redraws"]] == [
        (was.figures(original), now.figures(n), now.change(n)) for n, original in now.originals.items()
    ]

    flagged = was.flagged()
    assert flagged and sorted(sides(it["pair"], "number") for it in sent["pairs"]) == flagged
    for earlier in sent["pairs"]:
        lines = [(*sides(it, "number"), *sides(it, "times"), it["finding"]) for it in earlier["retests"]]
        assert lines == now.retests(*sides(earlier["pair"], "number"))


def check_to_redraw(sent, now):
    was = now.earlier
    flagged = was.flagged()
    due = [n for n in NUMBERS if was.is_misread(n) or any(n in pair for pair in flagged)]
    assert [(figures(it["version"]), it["redrawn_as"]) for it in sent["sketches"]] == [
        (was.figures(n), now.redraws_of(n)) for n in due
    ]

    assert sorted(sides(it["pair"], "number") for it in sent["pairs"]) == flagged
    for line in sent["pairs"]:
        missing = [n for n in sides(line["pair"], "number") if not now.redraws_of(n)]
        assert line["outlook"] == ({"waiting_for": missing} if missing else "will_be_retested"), line


def check_portfolio(works, passes):
    expected = [(it, number) for it in reversed(passes) for number in NUMBERS]
    for work, (its_pass, number) in zip(works, expected, strict=True):
        assert [figures(it["version"]) for it in work["earlier"]] == its_pass.history(number)
        assert work.get("change") == (its_pass.change(number) if number in its_pass.originals else None)


def main():
    random.seed(1)
    with Server() as server:
        director, artist = admin(), join("artist", "Art")
        guessers = [join(f"guesser{i}", "Audio") for i in range(8)]
        first = Pass(None, guessers[:6], times=1)
        second = Pass(first, guessers[3:], times=2)
        passes = [first, second, Pass(second, guessers[1:6], times=1)]
        for each in passes:
            each.play(director, artist)

        server.kill_and_restart()
        for each in passes[1:]:
            check_comparison(director.call("passes/compare", round_id=each.id), each)
        check_portfolio(artist.call("portfolio/mine"), passes)


if __name__ == "__main__":
    main()
