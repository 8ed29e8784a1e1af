#!/usr/bin/env python3
"""Answers the port Screenshots in site/src/pictures.tests (stet doc TESTS.port).

A test can save a screenshot, but its disk is a fake, so it can't read one back.
"""
import base64
import json
import struct
import sys
import zlib


def paeth(left, up, corner):
    to_left, to_up, to_corner = abs(up - corner), abs(left - corner), abs(left + up - 2 * corner)
    if to_left <= to_up and to_left <= to_corner:
        return left
    return up if to_up <= to_corner else corner


# A PNG stores each byte as its difference from one of these guesses, chosen row by row.
GUESSES = [
    lambda left, up, corner: 0,
    lambda left, up, corner: left,
    lambda left, up, corner: up,
    lambda left, up, corner: (left + up) // 2,
    paeth,
]


def image_data(png):
    at, packed = 8, b""
    while at < len(png):
        size, kind = struct.unpack_from(">I4s", png, at)
        if kind == b"IDAT":
            packed += png[at + 8 : at + 8 + size]
        at += size + 12
    return zlib.decompress(packed)


def read(name):
    with open(f"tmp/screenshots/{name}.png", "rb") as file:
        png = file.read()
    width, height, depth, colors, interlace = struct.unpack_from(">IIBBxxB", png, 16)
    if (depth, colors, interlace) != (8, 2, 0):
        return {"stop": f"{name}.png isn't plain 8-bit RGB"}

    data, stride = image_data(png), 3 * width + 1
    rgb, above = bytearray(), bytes(3 * width + 3)
    for start in range(0, len(data), stride):
        # Each row gets a black pixel on its left, to guess its first from.
        guess, row = GUESSES[data[start]], bytearray(3) + data[start + 1 : start + stride]
        for i in range(3, len(row)):
            row[i] = (row[i] + guess(row[i - 3], above[i], above[i - 3])) & 255
        rgb += row[3:]
        above = row
    return {"ok": {"width": width, "height": height, "rgb": base64.b64encode(rgb).decode()}}


for line in sys.stdin:
    call = json.loads(line)
    print(json.dumps(read(*call["args"]) if "op" in call else {"ok": None}), flush=True)
