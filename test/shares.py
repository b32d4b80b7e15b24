#!/usr/bin/env python3
"""Measures the shares as they're set in type, in the built page and the saved file."""
import itertools
import sys
import tempfile

from browser import open_saved_file, press, run, settle, sweep

# Each pose's strokes, and its shares from left to right. Supports are side by side, a little apart
# and far apart, and in the last her center is beyond the second hand.
POSES = [
    ("Both feet", [[(0, 0), (0, 160)]], ["50%", "50%"]),
    ("Both hands", [[(0, 0), (0, 195)]], ["50%", "50%"]),
    ("Both feet", [[(0, 0), (0, 160)], [(0, 85), (8, 60)]], ["100%", "0%"]),
    ("Both feet", [[(0, 0), (100, 125)]], ["25%", "75%"]),
    ("Both hands", [[(0, 0), (70, 55), (180, 85)]], ["0%", "100%"]),
]
BRIDGE = ["33%", "67%"]

BOXES = """(selector => [...document.querySelectorAll(selector)].map(element =>
  ({ text: element.textContent.trim(), ...element.getBoundingClientRect().toJSON() })))"""


def overlaps(one, other):
    return (one["left"] < other["right"] and other["left"] < one["right"]
            and one["top"] < other["bottom"] and other["top"] < one["bottom"])


def check_place(browser, place, shares, captions, expected):
    labels = browser.evaluate(f"{BOXES}('{shares}')")
    if [label["text"] for label in labels] != expected:
        sys.exit(f"failed: {place} shows {[label['text'] for label in labels]}, and not {expected}")
    if any(label["height"] < 9 for label in labels):
        sys.exit(f"failed: in {place}, a share is too small to read")
    pairs = itertools.chain(itertools.combinations(labels, 2),
                            itertools.product(labels, browser.evaluate(f"{BOXES}('{captions}')")))
    for one, other in pairs:
        if overlaps(one, other):
            sys.exit(f"failed: in {place}, {one} overlaps {other}")


def check(browser):
    browser.set_media("screen", "reduce")
    settle(browser)
    for stance, strokes, expected in POSES:
        press(browser, "New pose")
        press(browser, stance)
        for stroke in strokes:
            sweep(browser, stroke)
        check_place(browser, f"the easel after {strokes}", "#easel .share", ".hint", expected)

    everything = BRIDGE + [share for _, _, expected in POSES for share in expected]
    for media, width, height in [("screen", 320, 640), ("screen", 900, 500), ("screen", 1280, 800),
                                 ("screen", 1920, 1400), ("print", 720, 1000)]:
        browser.set_media(media, "reduce")
        browser.resize(width, height)
        check_place(browser, f"the sheet ({media}, {width} px)", ".poses .share", ".caption", everything)

    browser.set_media("screen", "reduce")
    browser.resize(1280, 800)
    with tempfile.TemporaryDirectory() as folder:
        open_saved_file(browser, folder)
        check_place(browser, "the saved file", ".share", "text:not(.share)", everything)


run(check)
