#!/usr/bin/env python3
"""Prints the widths of a TrueType font's characters, as site/src/rules/widths/ keeps them.

Each line has a code point, and then the widths of the characters from that one on, in
thousandths of an em.

Usage: font_widths.py LiberationSerif-Regular.ttf > site/src/rules/widths/times.txt
"""
import struct
import sys

WIDTHS_PER_LINE = 16
PRIVATE_USE = range(0xE000, 0xF900)

with open(sys.argv[1], "rb") as file:
    font = file.read()


def u16(at):
    return struct.unpack_from(">H", font, at)[0]


def table(wanted):
    entries = (struct.unpack_from(">4sII", font, 12 + 16 * i) for i in range(u16(4)))
    return next(offset for name, _, offset in entries if name == wanted)


def glyphs():
    """Yields each code point with its glyph, from the font's format 4 character map."""
    cmap = table(b"cmap")
    offsets = (struct.unpack_from(">I", font, cmap + 8 + 8 * i)[0] for i in range(u16(cmap + 2)))
    start = next(cmap + offset for offset in offsets if u16(cmap + offset) == 4)
    size = u16(start + 6)
    for at in range(start + 16, start + 16 + size - 2, 2):
        last, first, delta, jump = u16(at - 2), u16(at + size), u16(at + 2 * size), u16(at + 3 * size)
        for code in range(first, last + 1):
            glyph = u16(at + 3 * size + jump + 2 * (code - first)) if jump else code
            if glyph and code not in PRIVATE_USE:
                yield code, (glyph + delta) & 0xFFFF


def width(glyph):
    advance = u16(table(b"hmtx") + 4 * min(glyph, u16(table(b"hhea") + 34) - 1))
    return round(advance * 1000 / u16(table(b"head") + 18))


lines = []
for code, glyph in glyphs():
    if not lines or len(lines[-1]) > WIDTHS_PER_LINE or code != lines[-1][0] + len(lines[-1]) - 1:
        lines.append([code])
    lines[-1].append(width(glyph))

for line in lines:
    print(*line)
