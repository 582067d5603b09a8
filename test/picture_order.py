#!/usr/bin/env python3
"""Chooses, replaces and removes pictures in a real Chromium while others are still on their way.
What the artist did last has to stand. Each picture is known by its width."""
import random
import struct
import time
from concurrent.futures import ThreadPoolExecutor
from contextlib import closing

from chromium import Tab
from pictures import DAMAGED, GRAY, RGB, png
from studio import Server, admin, join, new_round

WITHDRAWN = "This page changed before you could answer"

# A removal isn't in the list, but the page asks before it's closed while one is unanswered.
IS_SENDING = """() => document.querySelector(".uploads li:not([data-stage=failed])") != null
  || !window.dispatchEvent(new Event("beforeunload", { cancelable: true }))"""

# Has a picture take as many milliseconds to read as its name says, as a large one would.
READ_SLOWLY = """() => {
  const read = window.createImageBitmap.bind(window)
  window.createImageBitmap = async (file, ...options) => {
    await new Promise(done => setTimeout(done, parseInt(file.name)))
    return read(file, ...options)
  }
}"""

CHOOSE_A_ROLE = """() => {
  const field = document.querySelector("dialog select")
  field.value = "Mage"
  for (const name of ["input", "change"]) field.dispatchEvent(new Event(name, { bubbles: true }))
}"""


def plain(width, height=4):
    return png(width, [bytes(width)] * height, GRAY)


def damaged(picture):
    return picture[: len(picture) // 2]


def width_of(picture):
    if picture.startswith(b"\x89PNG"):
        return struct.unpack_from(">I", picture, 16)[0]
    return struct.unpack_from(">H", picture, picture.index(b"\xff\xc0\0\x11") + 7)[0]


class Wall:
    """A round whose sketches are numbered from 1, and which their artist has open in a tab."""

    def __init__(self, director, artist, sketches):
        self.id, self.artist, self.tab = new_round(director, ["Healer", "Mage"]), artist, Tab()
        self.tab.visit(artist, f"/rounds/{self.id}")

        # A sketch that the server had drawn would show before the page's script could take a file.
        self.tab.wait_until(lambda: "Nothing is pinned yet." in self.tab.text())
        self.pins = [
            artist.call("sketches/pin", round_id=self.id, number=number, intent={"role": "Mage"})
            for number in range(1, sketches + 1)
        ]
        self.tab.wait_until(lambda: self.tab.has(f".sketch:nth-child({sketches})"))

    def close(self):
        self.tab.close()

    def slow_to(self, bits_a_second):
        self.tab.send("Network.enable")
        line = {"offline": False, "latency": 0, "downloadThroughput": -1}
        self.tab.send("Network.emulateNetworkConditions", **line, uploadThroughput=bits_a_second / 8)

    def give_first_picture(self, number, picture):
        self.artist.upload(self.pins[number - 1], picture)
        self.tab.wait_until(lambda: self.tab.has(f".sketch:nth-child({number}) img"))

    def choose(self, number, name, picture):
        self.tab.choose_file(f".sketch:nth-child({number}) input[type=file]", name, picture)

    def pin(self, number, files):
        """Pins a sketch through the form, without waiting for it to look at these files."""
        self.tab.click("section > header .primary")
        self.tab.wait_until(lambda: self.tab.has("dialog select"))
        self.tab.run(CHOOSE_A_ROLE)
        for name, picture in files:
            self.tab.choose_file("dialog input[type=file]", name, picture)

        # A press is turned down until the form has loaded.
        self.tab.wait_until(lambda: not self.tab.click("dialog .primary"))
        self.tab.wait_until(lambda: self.tab.has(f".sketch:nth-child({number})"))

    def remove(self, number):
        """Returns False if the page shows no picture to remove."""
        if not self.tab.click(f"[aria-label='Remove the picture of number {number}']"):
            return False

        # The page withdraws its question, with a notice, if an earlier removal takes effect first.
        self.tab.wait_until(lambda: self.tab.click("dialog .danger") or WITHDRAWN in self.tab.text())
        self.tab.wait_until(lambda: not self.tab.has("dialog"))
        if WITHDRAWN not in self.tab.text():
            return True
        self.tab.click("#notices button")
        self.tab.wait_until(lambda: WITHDRAWN not in self.tab.text())
        return False

    def widths(self):
        """Waits until the tab has finished sending, and gives what each sketch is served with."""
        self.tab.wait_until(lambda: not self.tab.run(IS_SENDING))
        cards = self.artist.call("sketches/wall", round_id=self.id)
        return [
            id and width_of(self.artist.request("GET", f"/pictures/{self.id}/{id}"))
            for id in (card.get("picture_id") for card in cards)
        ]


PHOTO = png(2_000, [random.randbytes(2_000) for _ in range(1_500)], GRAY)
WRONG = png(7_016, [random.randbytes(120).ljust(3 * 7_016) for _ in range(9_921)], RGB)
WRONG_WIDTH = 1_415  # What's left of it within 2,000 pixels a side.
RIGHT = plain(300, 400)


def check_on_a_slow_line(wall, last_step, width):
    if last_step != "replace":
        wall.give_first_picture(1, plain(10))
    wall.slow_to(1_000_000)
    for number, picture in [(2, PHOTO), (3, plain(30)), (4, plain(40))]:
        wall.choose(number, "other.png", picture)
        time.sleep(2)
    wall.choose(1, "wrong.png", WRONG)
    time.sleep(5)

    if last_step == "remove":
        assert wall.remove(1)
    else:
        wall.choose(1, "right.png", damaged(RIGHT) if last_step == "damage" else RIGHT)
    assert (found := wall.widths()) == [width, 2_000, 30, 40], (last_step, found)
    assert (DAMAGED in wall.tab.text()) == (last_step == "damage")


def check_a_quick_replacement(wall):
    wall.slow_to(1_000_000)
    wall.choose(1, "wrong.png", WRONG)
    time.sleep(0.3)
    wall.choose(1, "right.png", RIGHT)
    assert (found := wall.widths()) == [300, None, None, None], found


def check_any_steps_at_any_speed(wall):
    """Each time, this pins a sketch and then changes its picture and the last one's."""
    draw, widths = random.Random(1), iter(range(10, 1_000))
    wall.tab.run(READ_SLOWLY)
    wanted = [None] * len(wall.pins)

    def next_file(number):
        width, name = next(widths), f"{draw.choice([0, 0, 100, 400])}.png"
        if draw.random() < 0.3:
            return name, damaged(plain(width))
        wanted[number - 1] = width
        return name, plain(width)

    for newest in range(len(wanted) + 1, len(wanted) + 21):
        wanted.append(None)
        wall.pin(newest, [next_file(newest) for _ in range(draw.randrange(4))])
        for _ in range(draw.choice([0, 2, 5])):
            number = newest - draw.randrange(2)
            if draw.random() < 0.3 and wall.remove(number):
                wanted[number - 1] = None
            else:
                wall.choose(number, *next_file(number))
        assert (found := wall.widths()) == wanted, (found, wanted)


def main():
    with Server():
        director, ann = admin(), join("ann", "Art")

        def run(check, *arguments):
            with closing(Wall(director, ann, 4)) as wall:
                check(wall, *arguments)

        with ThreadPoolExecutor(5) as pool:
            checks = [
                pool.submit(run, check_on_a_slow_line, "replace", 300),
                pool.submit(run, check_on_a_slow_line, "remove", None),
                pool.submit(run, check_on_a_slow_line, "damage", WRONG_WIDTH),
                pool.submit(run, check_a_quick_replacement),
                pool.submit(run, check_any_steps_at_any_speed),
            ]
        for check in checks:
            check.result()


if __name__ == "__main__":
    main()
