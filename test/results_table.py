#!/usr/bin/env python3
"""Scrolls to every count in the table of results, in a real Chromium. Each has to be readable
together with its row's role and its column's heading."""
import random
from contextlib import closing

from chromium import Tab
from studio import Server, admin, join, new_round, pin_all, play_out

# Gives each count that can be read like that as [role, heading, count], and null for any other.
# Of the largest table it reads every seventh, which still takes in each row and each column.
READ_COUNTS = """() => {
  const box = document.querySelector(".matrix"), headings = box.querySelector("thead tr").cells

  // Each line of its text has to be on the screen from end to end, with nothing over it.
  function shows(element) {
    const range = document.createRange(), cell = element.closest("td, th")
    range.selectNodeContents(element)
    const lines = [...range.getClientRects()].filter(line => line.width > 2)
    return lines.length > 0 && lines.every(({ left, top, right, bottom }) =>
      cell.contains(document.elementFromPoint(left + 1, top + 1))
        && cell.contains(document.elementFromPoint(right - 1, bottom - 1)))
  }

  const counts = [...box.querySelectorAll("td .count")]
  return counts.filter((_, i) => counts.length < 1000 || i % 7 == 0).map(count => {
    const row = count.closest("tr"), heading = headings[count.closest("td").cellIndex]
    const parts = [row.querySelector("strong"), heading.firstElementChild, count]
    count.scrollIntoView({ block: "center", inline: "end", behavior: "instant" })
    if (!parts.every(shows)) {
      box.scrollIntoView({ block: "center", behavior: "instant" })
      box.scrollTop += row.getBoundingClientRect().top - heading.getBoundingClientRect().bottom
    }
    return parts.every(shows) ? parts.map(part => part.textContent) : null
  })
}"""

PHONES = [(340, 600), (390, 800)]
SCREENS = [*PHONES, (667, 340), (768, 1_024), (1_280, 800)]


class Studio:
    def __init__(self, tab):
        self.tab, self.director, self.artist = tab, admin(), join("ann", "Art")
        self.guessers = [join(name, "QA") for name in ["di", "ed", "flo"]]

    def show_closed_round(self, roles, intended, guess=lambda role: role):
        id, by_number = new_round(self.director, roles), dict(enumerate(intended, 1))
        sheets = {who: {n: guess(role) for n, role in by_number.items()} for who in self.guessers}
        play_out(self.director, id, pin_all(self.artist, id, by_number), sheets)
        self.tab.visit(self.artist, f"/rounds/{id}")
        self.tab.wait_until(lambda: self.tab.run("() => location.href").endswith(id))
        self.tab.wait_until(lambda: self.tab.run("() => document.readyState") == "complete")
        self.tab.wait_until(lambda: self.tab.has(".legend"))

    def counts(self, view, screen):
        tab, (width, height) = self.tab, screen
        size = {"width": width, "height": height, "deviceScaleFactor": 1, "mobile": width < 700}
        tab.send("Emulation.setDeviceMetricsOverride", **size)
        button = f".segmented > :nth-child({['By sketch', 'By role'].index(view) + 1})"
        tab.wait_until(lambda: tab.click(button) and tab.has(f"{button}[aria-pressed=true]"))
        counts = tab.run(READ_COUNTS)
        assert all(counts), f"{view} at {screen} hides {counts.count(None)} of {len(counts)} counts"
        return counts


def check_sixteen_healers(studio):
    read_right = {"Guard": 3, "Healer": 48, "Mage": 3}
    studio.show_closed_round(list(read_right), ["Healer"] * 16 + ["Mage", "Guard"])
    for screen in PHONES:
        assert studio.counts("By role", screen) == [
            [role, guess, str(count if guess == role else 0)]
            for role, count in read_right.items()
            for guess in read_right
        ]


def check_a_wall_of_captains(studio):
    captain = "Captain of the harbor watchmen"
    studio.show_closed_round([captain, "Mage"], [captain] * 98 + ["Mage"])
    for screen in PHONES:
        assert [count for *_, count in studio.counts("By role", screen)] == ["294", "0", "0", "3"]
        assert len(studio.counts("By sketch", screen)) == 2 * 99


def check_any_round(studio):
    """Draws the roles, how many sketches each has, and the guesses, up to every limit."""
    draw = random.Random(1)
    for role_count, sketches in [(24, 99), (2, 99), (5, 60), (9, 12), (3, 4)]:
        roles = [
            "".join(draw.choices(draw.choice(["W", "Wil  ", "騎士"]), k=draw.choice([1, 12, 28]))).lstrip()
            + f"{i:02}"
            for i in range(role_count)
        ]
        intended = draw.choices(roles, [1 / (1 + i) ** 2 for i in range(role_count)], k=sketches)
        studio.show_closed_round(roles, intended, lambda _: draw.choice(intended))
        for screen in SCREENS:
            for view in ["By sketch", "By role"]:
                counts = studio.counts(view, screen)
                assert {role for role, _, _ in counts} == set(intended)
                assert len({heading for _, heading, _ in counts}) == role_count


def main():
    with Server(), closing(Tab()) as tab:
        studio = Studio(tab)
        check_sixteen_healers(studio)
        check_a_wall_of_captains(studio)
        check_any_round(studio)


if __name__ == "__main__":
    main()
