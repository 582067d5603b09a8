#!/usr/bin/env python3
"""Sends many kinds of picture through the page in a real Chromium, and compares what a guesser is
served with how that browser shows the artist's own file."""
import base64
import random
import struct
from contextlib import closing

from pngs import GRAY, GRAY_ALPHA, PALETTE, PNG_SIGNATURE, RGB, chunk, noisy_png, png
from studio import Server, admin, join
from wall import Wall

# Gives a picture's size, and its color and opacity on a wide-gamut screen at 8 by 8 points.
# One that can't be loaded has no points.
LOOK = """async content => {
  const image = new Image()
  image.src = URL.createObjectURL(new Blob([Uint8Array.from(atob(content), c => c.charCodeAt(0))]))
  try { await image.decode() } catch { return [0, 0, []] }
  const { width, height } = image, points = []
  const pen = new OffscreenCanvas(width, height).getContext("2d", { colorSpace: "display-p3" })
  pen.drawImage(image, 0, 0)
  for (let i = 0; i < 64; i++) {
    const [x, y] = [(i % 8 + 0.5) * width / 8, ((i >> 3) + 0.5) * height / 8]
    const [red, green, blue, alpha] = pen.getImageData(x, y, 1, 1).data
    points.push(red * alpha / 255, green * alpha / 255, blue * alpha / 255, alpha)
  }
  return [width, height, points]
}"""

# Gives a 300 by 400 JPEG that fades from orange to blue.
DRAW_JPEG = """async () => {
  const canvas = new OffscreenCanvas(300, 400), pen = canvas.getContext("2d")
  pen.fillStyle = pen.createLinearGradient(0, 0, 300, 400)
  pen.fillStyle.addColorStop(0, "orange")
  pen.fillStyle.addColorStop(1, "navy")
  pen.fillRect(0, 0, 300, 400)
  const jpeg = await canvas.convertToBlob({ type: "image/jpeg" })
  return [...new Uint8Array(await jpeg.arrayBuffer())]
}"""


def look_at(tab, picture):
    return tab.run(LOOK, base64.b64encode(picture).decode())


def check_looks_the_same(tab, picture, served, what):
    assert served, f"{what} is refused"
    (width, height, wanted), (*size, shown) = look_at(tab, picture), look_at(tab, served)
    longest = max(2_000, width, height)
    fitted = [-(-side * 2_000 // longest) for side in (width, height)]
    assert served[:2] == picture[:2], f"{what} changed its format"
    assert size in ([width, height], fitted), f"{what} is {size}"
    worst = max(abs(a - b) for a, b in zip(wanted, shown))
    assert worst <= 3, f"{what} has a color that's off by {worst} in 255"


def exif(orientation):
    return b"MM\0*" + struct.pack(">IHHHIHHI", 8, 1, 0x0112, 3, 1, orientation, 0, 0)


def quarters(pixels, width=64, height=32):
    """Gives the rows of a picture with one of four pixels in each corner."""
    top, bottom = (a * (width // 2) + b * (width // 2) for a, b in (pixels[:2], pixels[2:]))
    return [top] * (height // 2) + [bottom] * (height // 2)


def erased_pngs():
    """Gives a PNG for each way of saving transparency. Each call hides other colors under it."""

    def erased(drawn, color_size, alpha, width=64, **details):
        hidden = [random.randbytes(color_size) + alpha for _ in range(width // 2)]
        return png(width, [drawn * (width // 2) + b"".join(hidden)] * 32, **details)

    def keyed(drawn, **details):
        key = bytes([random.randrange(1, 256) for _ in drawn])
        transparency = chunk(b"tRNS", b"".join(bytes([0, part]) for part in key))
        return png(64, quarters([drawn, key, key, drawn]), chunks=transparency, **details)

    palette = chunk(b"PLTE", b"\1\2\3" + random.randbytes(255 * 3)) + chunk(b"tRNS", b"\xff" + bytes(255))
    indexes = [bytes(32) + bytes(random.randrange(1, 256) for _ in range(32))] * 32
    return {
        "color with alpha": erased(b"\x10\x80\xf0\xff", 3, b"\0"),
        "16-bit color with alpha": erased(b"\x10\x10\x80\x80\xf0\xf0\xff\xff", 6, b"\0\0", depth=16),
        "gray with alpha": erased(b"\x40\x80", 1, b"\0", color_type=GRAY_ALPHA),
        "a palette": png(64, indexes, PALETTE, chunks=palette),
        "one transparent color": keyed(b"\0\x80\xf0", color_type=RGB),
        "one transparent gray": keyed(b"\0", color_type=GRAY),
        "Display P3": erased(b"\xff\0\0\xff", 3, b"\0", chunks=chunk(b"cICP", bytes([12, 13, 0, 1]))),
        "one that's scaled down": erased(b"\x10\x80\xf0\xff", 3, b"\0", width=4_600),
    }


def check_erased_pixels_keep_nothing(wall):
    for (what, one), other in zip(erased_pngs().items(), erased_pngs().values()):
        served = wall.send(one)
        assert one != other and wall.send(other) == served, f"{what} keeps what was erased"
        assert wall.send(other, "misnamed.jpg") == served, f"{what} depends on its name"
        check_looks_the_same(wall.tab, one, served, what)

        padding = bytes(1_000_000)  # This makes it large enough to be turned into a JPEG.
        assert wall.send(one + padding) == wall.send(other + padding), f"{what}, if it's large"


def check_an_erased_label_is_blank(wall):
    black, white, red = b"\0\0\0\xff", b"\xff\xff\xff\0", b"\xff\0\0\0"
    blank, labeled = ([black * 60] * 30 + [row] * 30 for row in (white * 60, (red + white) * 30))
    served = wall.send(png(60, labeled))
    assert served.startswith(PNG_SIGNATURE) and served == wall.send(png(60, blank))
    assert look_at(wall.tab, served) == [60, 60, [0, 0, 0, 255] * 32 + [0, 0, 0, 0] * 32]


def check_small_pngs_look_the_same(wall):
    rows = quarters([b"\xff\0\0\xff", b"\x20\xc0\x40\xff", b"\x60\x30\xe0\x80", bytes(4)])
    wide = (31270, 32900, 70800, 29200, 17000, 79700, 13100, 4600)  # Rec. 2020's primaries.
    ways = {
        "plain": b"",
        "sRGB": chunk(b"sRGB", b"\0"),
        "linear": chunk(b"gAMA", struct.pack(">I", 100_000)),
        "wide": chunk(b"gAMA", struct.pack(">I", 45_455)) + chunk(b"cHRM", struct.pack(">8I", *wide)),
        "Display P3": chunk(b"cICP", bytes([12, 13, 0, 1])),
    }
    for turn in range(1, 9):
        ways[f"orientation {turn}"] = chunk(b"eXIf", exif(turn))

    for what, chunks in ways.items():
        picture = png(64, rows, chunks=chunks)
        check_looks_the_same(wall.tab, picture, wall.send(picture), what)


def check_a_png_that_swells_is_accepted(wall):
    """Four dithered colors take under 1 MB, and over 10 once they're blended into 2,000 pixels."""
    palette = chunk(b"PLTE", b"\xff\0\0" b"\0\xff\0" b"\0\0\xff" b"\xff\xff\xff")
    picture = png(2_008, [random.randbytes(502) for _ in range(1_980)], PALETTE, 2, palette)
    assert len(picture) <= 1_000_000 and wall.send(picture).startswith(PNG_SIGNATURE)


def jpeg_parts(tab):
    """Gives the segments of a JPEG that has no color profile. The last is its scan and its end."""
    rest, parts = bytes(tab.run(DRAW_JPEG))[2:], []
    while not rest.startswith(b"\xff\xda"):
        size = 2 + int.from_bytes(rest[2:4], "big")
        if b"ICC_PROFILE" not in rest[:size]:
            parts.append(rest[:size])
        rest = rest[size:]
    return [*parts, rest]


def jpeg(parts):
    return b"\xff\xd8" + b"".join(parts)


def damaged_pictures(tab):
    """Gives opaque pictures that have lost a part, or whose pixels are cut short or garbled."""
    whole = noisy_png(64, 32)
    header, pixels, end = whole[8:33], whole[41:-16], whole[-12:]
    for chunks in [[], [header], [chunk(b"IDAT", pixels)]]:
        yield PNG_SIGNATURE + b"".join(chunks) + end

    for at in [0, 1, *random.sample(range(len(pixels)), 3)]:
        for body in [pixels[:at], pixels[:at] + random.randbytes(len(pixels) - at)]:
            yield PNG_SIGNATURE + header + chunk(b"IDAT", body) + end

    parts = jpeg_parts(tab)
    for at in range(len(parts)):
        yield jpeg(parts[:at]) + b"\xff\xd9"
        yield jpeg(parts[:at] + parts[at + 1 :]) + b"\xff\xd9"


def check_what_is_accepted_shows_in_full(wall):
    for i, picture in enumerate(damaged_pictures(wall.tab)):
        padding = bytes(1_000_000 if i % 3 == 2 else 0)
        if served := wall.send(picture + padding):
            opacity = look_at(wall.tab, served)[2][3::4]
            assert opacity == [255] * 64, f"damaged picture {i} is saved, and can't be seen"
            assert look_at(wall.tab, picture)[2][3::4] == opacity, f"damaged picture {i} is painted over"


def check_untidy_jpegs_look_the_same(wall):
    """Puts what a browser passes over between each two segments, upright and on its side."""
    turned = b"\xff\xe1\0\x22Exif\0\0" + exif(6)
    upright = jpeg_parts(wall.tab)
    for parts in [upright, [upright[0], turned, *upright[1:]]]:
        for at in range(1, len(parts)):
            noise = bytes(random.choices(range(0xFF), k=random.randrange(1, 40)))
            padding, restart, empty_comment = b"\xff\xff", b"\xff\xd0", b"\xff\xfe\0\0"

            # To a reader that takes it for a segment, this one swallows the next.
            false_start = b"\xff\0" + struct.pack(">H", 2 + len(parts[at]))
            for stray in [noise, padding, restart, empty_comment, false_start]:
                picture = jpeg([*parts[:at], stray, *parts[at:]])
                served = wall.send(picture, random.choice(["sketch.jpg", "misnamed.png"]))
                check_looks_the_same(wall.tab, picture, served, f"{stray.hex()} before segment {at}")


def main():
    random.seed(1)
    with Server(), closing(Wall(admin(), join("ann", "Art"), join("cy", "Audio"), 1)) as wall:
        check_small_pngs_look_the_same(wall)
        check_an_erased_label_is_blank(wall)
        check_erased_pixels_keep_nothing(wall)
        check_a_png_that_swells_is_accepted(wall)
        check_what_is_accepted_shows_in_full(wall)
        check_untidy_jpegs_look_the_same(wall)


if __name__ == "__main__":
    main()
