#!/usr/bin/env python3
"""In any window that the game is meant for, a panel that it scrolls to is wholly above the narrator.

It tries the smallest windows, each side of each width and height at which the layout changes, and
others at random. One evening has every kind of scroll, and the narrator's longest speeches.
"""
import random

from chromium import open_page

WIDTHS = [320, 479, 480, 559, 560, 639, 640, 859, 860, 1099, 1100, 1920]

PLAY = """async () => {
  const faults = []
  const box = selector => all(selector)[0].getBoundingClientRect()

  // Takes a step from the top or the foot of the page, by turns.
  let steps = 0
  async function expectInView(selector, step) {
    scrollTo(0, steps++ % 2 * document.body.scrollHeight)
    await step()
    await appears(selector)
    await new Promise(requestAnimationFrame)
    const fault = what => faults.push(`at ${all(".time")[0].textContent}, ${selector} ${what}`)

    // A browser scrolls by whole pixels.
    const panel = box(selector), narrator = box(".narrator"), [speech] = all(".narrator p")
    if (panel.top <= -1 || panel.left < 0 || panel.right > innerWidth) fault("is off the screen")
    if (panel.bottom > narrator.top) fault("is behind the narrator")
    const isOnScreen = all(".narrator, .narrator *").every(
      part => part.getBoundingClientRect().bottom <= Math.min(narrator.bottom, innerHeight)
    )
    if (!isOnScreen || speech.scrollHeight > speech.clientHeight + 1) fault("has the narrator cut off")
    for (const label of all(`${selector} :is(.room-name, .name-tag, .balloon)`)) {
      if (parseFloat(getComputedStyle(label).fontSize) < 7) fault("has lettering under 7px")
    }
  }

  async function look(room) {
    await turnPage()
    await expectInView("#watched", () => watch(room))
  }

  async function offendAndApologize(guest, room) {
    all(".moves button")[0].click()
    await expectInView(".offended", () => answer(guest, 1))
    await expectInView("#apology", turnPage)
    await expectInView("#marked", () => all(".follow")[0].click())
    await expectInView("#apology", () => all(".narrator button")[0].click())
    await expectInView("#watched", () => watch(room))
  }

  // The second look finds six guests and a decoy, and pages 3 and 6 have the longest lessons.
  await expectInView("#watched", () => watch(0))
  await look(1)
  await offendAndApologize("bertie", 1)
  await look(3)
  await look(4)
  await offendAndApologize("farida", 4)
  return [...new Set(faults)]
}"""


def windows():
    for width in WIDTHS:
        yield from ((width, height) for height in ([280, 479, 480] if width >= 560 else [480]))

    draw = random.Random(1)
    for _ in range(8):
        yield draw.randint(320, 1400), draw.randint(480, 700)
        yield draw.randint(560, 1400), draw.randint(280, 479)


with open_page() as page:
    page.reduce_motion()
    faults = []
    for index, (width, height) in enumerate(windows()):
        page.resize(width, height)
        page.show_scrollbars(index % 2 == 0)
        page.open_party(193)
        faults += [f"In {width} by {height}, {fault}" for fault in page.call(PLAY)]
    assert not faults, "\n".join(faults)
