#!/usr/bin/env python3
"""Watches her rock in the built page. It's a CSS animation, and those stand still in page tests."""
import sys

from browser import open_pose, run, settle, sweep, trace

# Reports how each gymnast is turned against her own support, at each of some moments. The running
# animations are wound to those moments, so the answer doesn't depend on the machine's speed.
WATCH = """(moments => [...document.querySelectorAll('.gymnast')].map(gymnast => {
  const support = gymnast.closest('svg').querySelector('.support');
  const { x, width } = support.getBBox();
  return moments.map(moment => {
    for (const animation of document.getAnimations()) {
      if (animation.playState == 'running') animation.currentTime = moment;
    }
    const turn = support.getScreenCTM().inverse()
      .multiply(gymnast.querySelector('.trunk').getScreenCTM());
    const slip = at => Math.hypot(turn.a * at + turn.e - at, turn.b * at + turn.f);
    const degrees = Math.atan2(turn.b, turn.a) * 180 / Math.PI;
    return { degrees, left: slip(x), right: slip(x + width) };
  });
}))"""

# The easel, and then the five sample poses.
ALL_STILL = ["still"] * 6


def describe(frames):
    """Puts a second and a half of one gymnast's movement into words. Clockwise is positive."""
    fixed = [edge for edge in ["left", "right"] if all(frame[edge] < 0.01 for frame in frames)]
    if len(fixed) == 2:
        return "still"
    turns = [round(frame["degrees"]) for frame in frames]
    return f"{min(turns)}° to {max(turns)}° on {fixed[0] if fixed else 'no'} edge"


def expect(browser, rule, expected):
    # She has to be at it still, a minute later.
    for start in [0, 60_000]:
        moments = list(range(start, start + 1500, 25))
        seen = [describe(frames) for frames in browser.evaluate(f"{WATCH}({moments})")]
        if seen != expected:
            sys.exit(f"failed: {rule}\n    seen: {seen}\nexpected: {expected}")


# Stops her at the far end of a rock, and reports where the middle of her far hand is on the screen.
FAR_HAND = """(() => {
  const [rock] = document.querySelector('#easel .gymnast').getAnimations();
  rock.pause();
  rock.currentTime = 450;
  const { x, y, width, height } = document.querySelector('#easel .gymnast .hand').getBoundingClientRect();
  return [x + width / 2, y + height / 2];
})()"""

LINE = "document.querySelector('#easel .line-of-action').getAttribute('d')"


def drag_rocking_hand(browser, tool):
    line, (x, y) = browser.evaluate(LINE), browser.evaluate(FAR_HAND)
    trace(browser, tool, [(x, y), (x, y + 180)])
    browser.wait_until("!document.querySelector('[aria-label=Undo]').disabled")
    settle(browser)

    job = browser.evaluate("document.querySelectorAll('.limbs span')[1].textContent")
    if job != "far arm follows your stroke" or browser.evaluate(LINE) != line:
        sys.exit(f"failed: a {tool} can drag her hand while she rocks\n    seen: {job}")
    browser.evaluate("document.querySelector('[aria-label=Undo]').click()")
    browser.evaluate("document.querySelector('#easel .gymnast').getAnimations()[0].play()")
    browser.wait_until("document.querySelector('.verdict h2').ariaBusy == 'false'")
    settle(browser)


def check(browser):
    browser.set_media("screen", "no-preference")
    settle(browser)
    rightward, leftward = "0° to 5° on right edge", "-5° to 0° on left edge"
    expect(browser, "only the unbalanced sample rocks", ALL_STILL[:5] + [rightward])

    open_pose(browser, 5)
    expect(browser, "she rocks on the easel too", [rightward] + ALL_STILL[:4] + [rightward])

    for tool in ["mouse", "finger"]:
        drag_rocking_hand(browser, tool)

    sweep(browser, [(120, 0), (25, 125)])
    expect(browser, "she rocks toward her fall", [leftward] + ALL_STILL[:4] + [leftward])

    # This line leaves her bun 3 cm above the beam, and 130 cm past her heel.
    sweep(browser, [(-180, 0), (-30, 60), (120, 13)])
    gentle = "0° to 2° on right edge"
    expect(browser, "she stops short of the beam", [gentle] + ALL_STILL[:4] + [gentle])

    browser.set_media("screen", "reduce")
    expect(browser, "nobody rocks with motion turned off", ALL_STILL)


run(check)
