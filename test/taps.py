#!/usr/bin/env python3
"""Taps all over the sheet in the built page, and judges each tap by the buttons that showed first.

A browser hovers over and focuses what's tapped before it decides what was clicked, so this needs
its real touch events.
"""
import random
import sys
import time

from browser import hover, run, trace

# Each pose's name and picture, and those of its own buttons that can be seen.
LOOK = """[...document.querySelectorAll('.poses li:has(.caption)')].map(row => {
  const seen = button => button.checkVisibility({ opacityProperty: true, visibilityProperty: true })
    ? button.getBoundingClientRect().toJSON() : null;
  return {
    name: row.querySelector('.caption').textContent.slice(3),
    isOpen: row.querySelector('.pose').ariaPressed == 'true',
    picture: seen(row.querySelector('.pose')),
    remove: seen(row.querySelector('.remove')),
    handle: seen(row.querySelector('.sortable-handle')),
  };
})"""


def look(browser):
    browser.evaluate("new Promise(done => requestAnimationFrame(() => requestAnimationFrame(done)))")
    browser.evaluate("""Promise.allSettled(document.getAnimations()
      .filter(it => it.effect.getTiming().iterations == 1).map(it => it.finished)).then(() => {})""")
    return browser.evaluate(LOOK)


def show_sheet(browser):
    browser.evaluate("document.querySelector('.poses').scrollIntoView({ behavior: 'instant' })")
    return look(browser)


def tap(browser, tool, x, y):
    # Any sooner, and Stet might drop this as the second half of a double tap.
    time.sleep(0.55)
    trace(browser, tool, [(x, y)])


def middle(box):
    return box["x"] + box["width"] / 2, box["y"] + box["height"] / 2


def names(poses):
    return [pose["name"] for pose in poses]


def expect(holds, rule, *details):
    if not holds:
        sys.exit(f"failed: {rule}\n    {details}")


def tap_a_bare_picture(browser, tool, chance):
    before = show_sheet(browser)
    at = chance.choice([at for at, pose in enumerate(before) if not (pose["remove"] or pose["handle"])])
    box = before[at]["picture"]
    across, down = chance.randint(5, 45), chance.randint(5, 45)
    x = chance.choice([box["left"] + across, box["right"] - across, middle(box)[0]])
    y = chance.choice([box["top"] + down, box["top"] + down, box["bottom"] - down])
    tap(browser, tool, x, y)
    after = look(browser)
    where = f"a {tool}, {x - box['left']:.0f} px across and {y - box['top']:.0f} px down pose {at + 1}"
    expect(names(after) == names(before), "only a button that showed removes a pose", where)
    expect(after[at]["isOpen"], "a tap on a picture with no buttons opens it", where)
    expect(after[at]["remove"] and after[at]["handle"], "an open pose shows its buttons", where)


def remove_and_undo(browser, tool, at):
    before = look(browser)
    expect(before[at]["remove"], f"pose {at + 1} shows its Remove button", tool)
    tap(browser, tool, *middle(before[at]["remove"]))
    expect(names(look(browser)) == names(before[:at] + before[at + 1:]), "Remove works", tool)
    browser.evaluate("document.querySelector('[aria-label=Undo]').click()")


def remove_the_open_pose(browser, tool, _):
    remove_and_undo(browser, tool, [pose["isOpen"] for pose in show_sheet(browser)].index(True))


def remove_by_mouse(browser, _, chance):
    """A mouse needn't open a pose first, even just after a touch."""
    at = chance.randrange(5)
    hover(browser, *middle(show_sheet(browser)[at]["picture"]))
    remove_and_undo(browser, "mouse", at)


def focus_by_keyboard(browser, _, chance):
    """Nor need the keyboard."""
    number = chance.randint(1, 5)
    browser.evaluate(f"document.querySelector('[aria-label=\"Edit pose {number}\"]').focus()")
    for kind in ["keyDown", "keyUp"]:
        browser.call("Input.dispatchKeyEvent", type=kind, key="Tab", windowsVirtualKeyCode=9)
    expect(look(browser)[number - 1]["remove"], "a button that's tabbed to shows", number)


def check(browser):
    browser.set_media("screen", "reduce")
    browser.wait_until("document.querySelectorAll('.poses li').length == 5")
    chance = random.Random(1)
    steps = [tap_a_bare_picture] * 6 + [remove_the_open_pose, remove_by_mouse, focus_by_keyboard]

    # The first is a laptop with a touch screen, whose media queries describe its mouse.
    for width, height, is_phone in [(1280, 800, False), (390, 800, True)]:
        browser.resize(width, height)
        browser.call("Emulation.setTouchEmulationEnabled", enabled=is_phone)
        for _ in range(24):
            chance.choice(steps)(browser, chance.choice(["finger", "finger", "pen"]), chance)


run(check)
