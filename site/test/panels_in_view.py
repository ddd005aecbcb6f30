#!/usr/bin/env python3
"""In any window that the game is meant for, a panel that it scrolls to is wholly above the narrator.

It tries the smallest windows, each side of each width and height at which the layout changes, and
others at random. One evening has every kind of scroll, and the narrator's longest speeches. In
some windows it can't be saved, and the warning has to leave the panel and the narrator clear.
"""
import random

from chromium import open_page

# Trying each width both ways would take twice as long. A scrollbar matters most at a layout's least
# width, so those windows have one. Its greatest width is a phone's, which has taller buttons.
DESKTOP_WIDTHS = [320, 480, 560, 640, 860, 1100, 1920]
PHONE_WIDTHS = [479, 559, 639, 859, 1099]

PLAY = """async isStorageFull => {
  const faults = []
  const box = selector => all(selector)[0].getBoundingClientRect()

  // Takes a step from the top or the foot of the page, by turns.
  let steps = 1, isWarned = false
  async function expectInView(selector, step) {
    scrollTo(0, steps++ % 2 * document.body.scrollHeight)
    await step()
    await appears(selector)
    await new Promise(requestAnimationFrame)
    const fault = what => faults.push(`at ${all(".time")[0].textContent}, ${selector} ${what}`)

    // A browser scrolls by whole pixels.
    const panel = box(selector), narrator = box(".narrator"), [speech] = all(".narrator p")
    if (panel.top <= -1 || panel.left < 0 || panel.right > innerWidth) fault("is off the screen")
    if (panel.bottom > narrator.top) fault("is behind the narrator")
    const isOnScreen = all(".narrator, .narrator *").every(
      part => part.getBoundingClientRect().bottom <= Math.min(narrator.bottom, innerHeight)
    )
    if (!isOnScreen || speech.scrollHeight > speech.clientHeight + 1) fault("has the narrator cut off")
    if (isWarned) {
      const [warning] = all(".unsaved"), strip = box(".unsaved")
      if (overlap(strip, panel) || overlap(strip, narrator)) fault("or the narrator is under the warning")
      if (warning.scrollHeight > warning.clientHeight) fault("has the warning cut off")
    }

    for (const label of all(`${selector} :is(.room-name, .name-tag, .balloon)`)) {
      if (parseFloat(getComputedStyle(label).fontSize) < 7) fault("has lettering under 7px")
    }
  }

  async function look(room, fillsStorage) {
    await turnPage()
    if (fillsStorage) fillStorage(), (isWarned = true)
    await expectInView("#watched", () => watch(room))
  }

  async function offendAndApologize(guest, room) {
    await openDialog("Have a word")
    await expectInView(".offended", () => show(guest, 1))
    await expectInView("#apology", turnPage)
    await expectInView("#marked", followLatestTrace)
    await expectInView("#apology", backToPresent)
    await expectInView("#watched", () => watch(room))
  }

  // The second look finds six guests and a decoy, and pages 3 and 6 have the longest lessons.
  await expectInView("#watched", () => watch(0))
  await look(1, isStorageFull)
  await offendAndApologize("bertie", 1)
  await look(3)
  await look(4)
  await offendAndApologize("farida", 4)
  return [...new Set(faults)]
}"""

# At party 1, Bertie's confession is the longest reply.
IS_CONFESSION_IN_VIEW = """async () => {
  fillStorage()
  await play("12", [[2, "bertie", 1]])
  await new Promise(requestAnimationFrame)
  const [reply, narrator] = all(".reply, .narrator").map(part => part.getBoundingClientRect())
  return reply.top > -1 && reply.bottom <= narrator.top
}"""


def windows():
    """Gives each one's width and height, whether it's a phone's, and whether its storage is full."""
    for width in sorted(DESKTOP_WIDTHS + PHONE_WIDTHS):
        for height in [280, 479, 480] if width >= 560 else [480]:
            yield width, height, width in PHONE_WIDTHS, False

    for width, height in [(320, 480), (560, 280), (640, 280), (640, 480)]:
        yield from ((width, height, is_phone, True) for is_phone in [False, True])

    draw = random.Random(1)
    for is_storage_full in [False, True]:
        for is_phone in [False, True] * 2:
            yield draw.randint(320, 1400), draw.randint(480, 700), is_phone, is_storage_full
            yield draw.randint(560, 1400), draw.randint(280, 479), is_phone, is_storage_full


with open_page() as page:
    page.reduce_motion()
    faults = []
    for width, height, is_phone, is_storage_full in windows():
        page.resize(width, height)
        page.set_phone(is_phone)
        page.open_party(193)
        found = page.call(PLAY, is_storage_full)
        faults += [f"In {width} by {height}, {fault}" for fault in found]
    assert not faults, "\n".join(faults)

    page.set_phone(False)
    for width, height in [(320, 480), (560, 280)]:
        page.resize(width, height)
        page.open_party(1)
        assert page.call(IS_CONFESSION_IN_VIEW), f"In {width} by {height}, a confession is cut off"
