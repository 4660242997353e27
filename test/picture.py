#!/usr/bin/env python3
# Checks what only a picture of the whole page shows. A page test can read the canvas's pixels, but
# not those of the markup over it, so this has `stet eval` take a screenshot, and reads that.
import re
import struct
import subprocess
import sys
import zlib


def read_png(path):
    """Returns a function from x and y to a pixel's red, green and blue."""
    data = open(path, "rb").read()
    width, height, depth, kind, _, _, is_interlaced = struct.unpack(">IIBBBBB", data[16:29])
    assert depth == 8 and not is_interlaced
    step = {2: 3, 6: 4}[kind]
    packed, at = b"", 8
    while at < len(data):
        size, name = struct.unpack(">I4s", data[at : at + 8])
        if name == b"IDAT":
            packed += data[at + 8 : at + 8 + size]
        at += size + 12

    # Each row begins with its filter, which says how a byte is guessed from those before it.
    raw, row_size = zlib.decompress(packed), width * step + 1
    rows = [bytes(row_size)]
    for y in range(height):
        method, row = raw[y * row_size], bytearray(raw[y * row_size + 1 : (y + 1) * row_size])
        for k in range(len(row)):
            left, corner = (row[k - step], rows[-1][k - step]) if k >= step else (0, 0)
            up = rows[-1][k]
            if method == 4:
                guess = min(left, up, corner, key=lambda byte: abs(left + up - corner - byte))
            else:
                guess = (0, left, up, (left + up) // 2)[method]
            row[k] = (row[k] + guess) % 256
        rows.append(row)

    return lambda x, y: tuple(rows[int(y) + 1][int(x) * step :][:3])


def photograph(name, steps, places):
    """Takes steps in the first sky, paused. Returns a picture and the numbers in `places`."""
    line = (
        f'tab = open_world(); tab.press("p"); {steps}; '
        f'tab.set_gpu_drawing(true); wait(200ms); tab.screenshot("{name}"); ("at", {places})'
    )
    command = ["stet", "eval", "site/src/ui/labels.stet", "--for", "10m", line]
    printed = subprocess.run(command, stdout=subprocess.PIPE, text=True).stdout
    found = re.search(r'=> \("at", (.*)', printed) or sys.exit(f"No picture was taken:\n{printed}")
    numbers = [float(number) for number in re.findall(r"[\d.]+", found[1])]
    return read_png(f"tmp/screenshots/{name}.png"), numbers


def a_forming_gap_has_a_hollow_dot():
    pixel, (hollow_x, hollow_y, solid_x, solid_y) = photograph(
        "dots", "wait(200ms)", 'dot_of(tab, "Pan 3:4"), dot_of(tab, "Pan 1:1")'
    )

    middle, rim = pixel(hollow_x, hollow_y), pixel(hollow_x, hollow_y - 3)
    assert max(middle) < 90, f"The middle of Pan 3:4's dot is {middle}, which isn't dark."
    assert rim[1] > 150 and rim[1] > rim[2] + 30, f"Its rim is {rim}, which isn't green."
    solid = pixel(solid_x, solid_y)
    assert solid == (0xB9, 0xF5, 0x9B), f"The middle of Pan 1:1's dot is {solid}, not Pan's green."


def luminance(color):
    linear = [part / 3294.6 if part < 11 else ((part + 14.025) / 269.025) ** 2.4 for part in color]
    return 0.2126 * linear[0] + 0.7152 * linear[1] + 0.0722 * linear[2]


def the_heading_can_be_read_over_the_clouds():
    pixel, numbers = photograph(
        "clouds",
        'for _ in 0..8 { tab.scroll_by(css("canvas"), 0.0, -400.0) }',
        'tab.bounding_box(css(".title h1")), tab.bounding_box(css(".title p"))',
    )

    assert luminance(pixel(10, 50)) > 0.5, "The heading should be over bright clouds."
    for left, top, width, height in [map(int, numbers[:4]), map(int, numbers[4:])]:
        box = [pixel(left + x, top + y) for x in range(width) for y in range(height)]
        levels = sorted(map(luminance, box))

        # Most of a box is background, and its brightest hundredth is ink. WCAG's AAA asks for 7.
        contrast = (levels[-len(levels) // 100] + 0.05) / (levels[len(levels) * 2 // 3] + 0.05)
        assert contrast >= 7, f"The words at {left}, {top} have a contrast of {contrast:.1f}."


a_forming_gap_has_a_hollow_dot()
the_heading_can_be_read_over_the_clouds()
