#!/usr/bin/env python3
"""Looks at the faint copy's pixels in the built page and the saved file, which page tests can't."""
import math
import sys
import tempfile

from browser import open_pose, open_saved_file, press, run, settle, sweep

# Finds the faint copies that are drawn in these pictures, and the top of the beam under each.
FIND = """(pictures => {
  window.copies = [...document.querySelectorAll(`${pictures} g[opacity="0.16"]`)];
  return copies.map(copy => {
    const picture = copy.closest('g[transform^=translate], svg');
    const { left, right, top, bottom } = copy.getBoundingClientRect();

    // A picture is painted from the nearest whole pixel to where it's laid out.
    const { y } = copy.closest('svg').getBoundingClientRect();
    const beam = picture.querySelector('.support').getScreenCTM().f + Math.round(y) - y;
    return { left, right, top, bottom, beam };
  });
})"""

# Draws all of a copy just behind her, outside whatever may be cutting it.
DRAW_WHOLE = """(copy => {
  window.whole = copy.cloneNode(true);
  whole.style = 'clip-path: none';
  const picture = copy.closest('g[transform^=translate], svg');
  picture.querySelector('.gymnast, g[opacity="1"]').before(whole);
})"""

# The most that any pixel's red, green or blue differs between two screenshots.
DIFFERENCE = """(async screenshots => {
  const [first, second] = await Promise.all(screenshots.map(async screenshot => {
    const bytes = Uint8Array.from(atob(screenshot), letter => letter.charCodeAt(0));
    const image = await createImageBitmap(new Blob([bytes]));
    const canvas = new OffscreenCanvas(image.width, image.height).getContext('2d');
    canvas.drawImage(image, 0, 0);
    return canvas.getImageData(0, 0, image.width, image.height).data;
  }));
  return first.reduce((most, value, at) => Math.max(most, Math.abs(value - second[at])), 0);
})"""

# The copy darkens the paper by up to 39. A clip changes how its edges are smoothed, by up to 8.
SMOOTHING = 12

# She falls either way, from a foot or a hand, with her head or her feet near the beam.
LOW_LINES = [(stance, [(-80 * way, 0), (0, middle), (reach * way, end)])
             for stance, middle, reach, end in [("Foot", 30, 70, 35), ("Foot", 22, 80, 18),
                                                ("Hand", 25, 30, 30), ("Hand", 20, 110, 25)]
             for way in [1, -1]]


def photograph(browser, box, top, bottom):
    clip = {"x": math.floor(box["left"]) - 4, "width": math.ceil(box["right"] - box["left"]) + 8,
            "y": top, "height": bottom - top, "scale": 1}
    return browser.call("Page.captureScreenshot", clip=clip)["data"]


def above_and_below(browser, box):
    """The row of pixels that the top of the beam runs through is in neither."""
    top, beam, bottom = box["top"] - 4, box["beam"], max(box["beam"], box["bottom"]) + 4
    return (photograph(browser, box, math.floor(top), math.floor(beam)),
            photograph(browser, box, math.ceil(beam), math.ceil(bottom)))


def differs(browser, *screenshots):
    return browser.evaluate(f"{DIFFERENCE}({list(screenshots)})") > SMOOTHING


def check_copies(browser, place, pictures, count):
    """Returns how many of the copies would reach below the top of the beam, if nothing hid them."""
    boxes = browser.evaluate(f"{FIND}('{pictures}')")
    if len(boxes) != count:
        sys.exit(f"failed: {place} has {len(boxes)} faint copies, and should have {count}")
    sunk = 0
    for at, box in enumerate(boxes):
        above, below = above_and_below(browser, box)
        browser.evaluate(f"copies[{at}].style.visibility = 'hidden'")
        bare_above, bare_below = above_and_below(browser, box)
        browser.evaluate(f"{DRAW_WHOLE}(copies[{at}])")
        whole_above, whole_below = above_and_below(browser, box)
        browser.evaluate(f"whole.remove(); copies[{at}].style.visibility = ''")
        if below != bare_below:
            sys.exit(f"failed: in {place}, copy {at + 1} shows below the top of the beam")
        if differs(browser, above, whole_above) or not differs(browser, above, bare_above):
            sys.exit(f"failed: in {place}, copy {at + 1} isn't all there above the beam")
        sunk += whole_below != bare_below
    return sunk


def draw_wobbling_pose(browser, stance, points):
    press(browser, "New pose")
    press(browser, stance)
    sweep(browser, points)
    return check_copies(browser, f"the easel after {points}", "#easel", 1)


def check(browser):
    # The whole sheet has to be in the window.
    browser.resize(1280, 2000)
    browser.set_media("screen", "reduce")
    settle(browser)
    open_pose(browser, 5)
    check_copies(browser, "the easel", "#easel", 1)

    draw_wobbling_pose(browser, "Foot", [(-80, 0), (0, 17), (86, 13)])
    caption = browser.evaluate("[...document.querySelectorAll('.caption')].at(-1).textContent")
    if caption != "6. Layback Wobbling":
        sys.exit(f"failed: the low line gave {caption}")

    sunk = sum(draw_wobbling_pose(browser, *line) for line in LOW_LINES)
    if sunk < len(LOW_LINES) // 2:
        sys.exit(f"failed: only {sunk} of the lines are low enough to test anything")

    count = 2 + len(LOW_LINES)
    check_copies(browser, "the sheet", ".poses", count)
    browser.set_media("print", "no-preference")
    check_copies(browser, "the printout", ".poses", count)
    browser.set_media("screen", "reduce")
    with tempfile.TemporaryDirectory() as folder:
        open_saved_file(browser, folder)
        check_copies(browser, "the saved file", "svg", count)


run(check)
