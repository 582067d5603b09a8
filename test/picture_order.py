#!/usr/bin/env python3
"""Chooses, replaces and removes pictures in a real Chromium while others are still on their way.
What the artist did last has to stand. Each picture is known by its width."""
import random
import struct
import time
from concurrent.futures import ThreadPoolExecutor
from contextlib import closing

from pngs import GRAY, RGB, noisy_png, png
from studio import Server, admin, join
from wall import DAMAGED, Wall

# Has a picture take as many milliseconds to read as its name says, as a large one would.
READ_SLOWLY = """() => {
  const read = window.createImageBitmap.bind(window)
  window.createImageBitmap = async (file, ...options) => {
    await new Promise(done => setTimeout(done, parseInt(file.name)))
    return read(file, ...options)
  }
}"""


def plain(width, height=4):
    return png(width, [bytes(width)] * height, GRAY)


def damaged(picture):
    return picture[: len(picture) // 2]


def width_of(picture):
    if picture.startswith(b"\x89PNG"):
        return struct.unpack_from(">I", picture, 16)[0]
    return struct.unpack_from(">H", picture, picture.index(b"\xff\xc0\0\x11") + 7)[0]


def widths(wall):
    """Waits until the tab has finished sending, and gives what each sketch is served with."""
    wall.wait_until_sent()
    return [id and width_of(wall.served(id)) for id in wall.picture_ids()]


PHOTO = noisy_png(2_000, 1_500)
WRONG = png(7_016, [random.randbytes(120).ljust(3 * 7_016) for _ in range(9_921)], RGB)
WRONG_WIDTH = 1_415  # What's left of it within 2,000 pixels a side.
RIGHT = plain(300, 400)


def check_on_a_slow_line(wall, last_step, width):
    if last_step != "replace":
        wall.give_first_picture(1, plain(10))
    wall.slow_to(1_000_000)
    for number, picture in [(2, PHOTO), (3, plain(30)), (4, plain(40))]:
        wall.choose(number, "other.png", picture)
        time.sleep(2)
    wall.choose(1, "wrong.png", WRONG)
    time.sleep(5)

    if last_step == "remove":
        assert wall.remove(1)
    else:
        wall.choose(1, "right.png", damaged(RIGHT) if last_step == "damage" else RIGHT)
    assert (found := widths(wall)) == [width, 2_000, 30, 40], (last_step, found)
    assert (DAMAGED in wall.tab.text()) == (last_step == "damage")


def check_a_quick_replacement(wall):
    wall.slow_to(1_000_000)
    wall.choose(1, "wrong.png", WRONG)
    time.sleep(0.3)
    wall.choose(1, "right.png", RIGHT)
    assert (found := widths(wall)) == [300, None, None, None], found


def check_fallbacks(wall):
    """Pins two sketches before the form has refused their last two pictures, and gives the second
    another while those are still being read."""
    wall.tab.run(READ_SLOWLY)
    unreadable = ("3000.png", damaged(plain(10)))
    for number in [5, 6]:
        wall.pin(number, [("0.png", plain(20)), ("0.png", plain(50)), unreadable, unreadable])
    wall.choose(6, "0.png", plain(60))
    assert (found := widths(wall)[4:]) == [50, 60], found


def check_any_steps_at_any_speed(wall):
    """Each time, this pins a sketch and then changes its picture and the last one's."""
    draw, unused_widths = random.Random(1), iter(range(10, 1_000))
    wall.tab.run(READ_SLOWLY)
    wanted = [None] * len(wall.pins)

    def next_file(number):
        width, name = next(unused_widths), f"{draw.choice([0, 0, 100, 400])}.png"
        if draw.random() < 0.3:
            return name, damaged(plain(width))
        wanted[number - 1] = width
        return name, plain(width)

    for newest in range(len(wanted) + 1, len(wanted) + 21):
        wanted.append(None)
        wall.pin(newest, [next_file(newest) for _ in range(draw.randrange(4))])
        for _ in range(draw.choice([0, 2, 5])):
            number = newest - draw.randrange(2)
            if draw.random() < 0.3 and wall.remove(number):
                wanted[number - 1] = None
            else:
                wall.choose(number, *next_file(number))
        assert (found := widths(wall)) == wanted, (found, wanted)


def main():
    with Server():
        director, ann, cy = admin(), join("ann", "Art"), join("cy", "Audio")

        def run(check, *arguments):
            with closing(Wall(director, ann, cy, 4)) as wall:
                check(wall, *arguments)

        with ThreadPoolExecutor(6) as pool:
            checks = [
                pool.submit(run, check_on_a_slow_line, "replace", 300),
                pool.submit(run, check_on_a_slow_line, "remove", None),
                pool.submit(run, check_on_a_slow_line, "damage", WRONG_WIDTH),
                pool.submit(run, check_a_quick_replacement),
                pool.submit(run, check_fallbacks),
                pool.submit(run, check_any_steps_at_any_speed),
            ]
        for check in checks:
            check.result()


if __name__ == "__main__":
    main()
