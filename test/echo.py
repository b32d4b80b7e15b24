#!/usr/bin/env python3
"""Looks at the faint copy's pixels in the built page and the saved file, which page tests can't."""
import math
import pathlib
import sys
import tempfile
import time

from browser import run, settle, sweep

# Finds the faint copies that are drawn in these pictures, and the top of the beam under each.
FIND = """(pictures => {
  window.copies = [...document.querySelectorAll(`${pictures} g[opacity="0.16"]`)];
  return copies.map(copy => {
    const picture = copy.closest('g[transform^=translate], svg');
    const { left, right, top, bottom } = copy.getBoundingClientRect();
    return { left, right, top, bottom, beam: picture.querySelector('.support').getScreenCTM().f };
  });
})"""


def photograph(browser, box, top, bottom):
    clip = {"x": math.floor(box["left"]) - 4, "width": math.ceil(box["right"] - box["left"]) + 8,
            "y": top, "height": bottom - top, "scale": 1}
    return browser.call("Page.captureScreenshot", clip=clip)["data"]


def above_and_below(browser, box):
    """The row of pixels that the top of the beam runs through is in neither."""
    return (photograph(browser, box, math.floor(box["top"]) - 4, math.floor(box["beam"])),
            photograph(browser, box, math.ceil(box["beam"]), math.ceil(max(box["beam"], box["bottom"])) + 4))


def check_copies(browser, place, pictures, count):
    boxes = browser.evaluate(f"{FIND}('{pictures}')")
    if len(boxes) != count:
        sys.exit(f"failed: {place} has {len(boxes)} faint copies, and should have {count}")
    for at, box in enumerate(boxes):
        above, below = above_and_below(browser, box)
        browser.evaluate(f"copies[{at}].style.visibility = 'hidden'")
        bare_above, bare_below = above_and_below(browser, box)
        browser.evaluate(f"copies[{at}].style.visibility = ''")
        if below != bare_below:
            sys.exit(f"failed: {place}, copy {at + 1} shows below the top of the beam")
        if above == bare_above:
            sys.exit(f"failed: {place}, copy {at + 1} doesn't show above the beam")


def press(browser, label):
    browser.evaluate(f"""[...document.querySelectorAll('button')]
      .find(button => button.textContent == '{label}').click()""")


def draw_wobbling_pose(browser, stance, points):
    press(browser, "New pose")
    press(browser, stance)
    sweep(browser, points)
    check_copies(browser, f"the easel, after {points}", "#easel", 1)


def open_saved_file(browser, folder):
    browser.call("Page.setDownloadBehavior", behavior="allow", downloadPath=folder)
    press(browser, "Save SVG")
    file = pathlib.Path(folder, "reference-sheet.svg")
    while not file.exists():
        time.sleep(0.05)
    browser.call("Page.navigate", url=file.as_uri())
    browser.wait_until("document.documentElement.tagName == 'svg' && document.readyState == 'complete'")


def check(browser):
    # The whole sheet has to be in the window.
    browser.resize(1280, 2000)
    browser.set_media("screen", "reduce")
    settle(browser)
    draw_wobbling_pose(browser, "Foot", [(-80, 0), (0, 17), (86, 13)])
    caption = browser.evaluate("[...document.querySelectorAll('.caption')].at(-1).textContent")
    if caption != "6. Layback Wobbling":
        sys.exit(f"failed: the low line gave {caption}")

    count = 2
    check_copies(browser, "the sheet", ".poses", count)
    browser.set_media("print", "no-preference")
    check_copies(browser, "the printout", ".poses", count)
    browser.set_media("screen", "reduce")
    with tempfile.TemporaryDirectory() as folder:
        open_saved_file(browser, folder)
        check_copies(browser, "the saved file", "svg", count)


run(check)
