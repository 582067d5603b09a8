"""Builds the PNGs that the scripts send."""
import random
import struct
import zlib

PNG_SIGNATURE = b"\x89PNG\r\n\x1a\n"
GRAY, RGB, PALETTE, GRAY_ALPHA, RGBA = 0, 2, 3, 4, 6


def chunk(name, body):
    return struct.pack(">I", len(body)) + name + body + struct.pack(">I", zlib.crc32(name + body))


def png(width, rows, color_type=RGBA, depth=8, chunks=b""):
    header = chunk(b"IHDR", struct.pack(">IIBBBBB", width, len(rows), depth, color_type, 0, 0, 0))
    pixels = chunk(b"IDAT", zlib.compress(b"".join(b"\0" + row for row in rows)))
    return PNG_SIGNATURE + header + chunks + pixels + chunk(b"IEND", b"")


def noisy_png(width, height):
    """Gives one that can't be compressed, and so takes a byte a pixel."""
    return png(width, [random.randbytes(width) for _ in range(height)], GRAY)
