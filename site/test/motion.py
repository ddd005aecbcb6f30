#!/usr/bin/env python3
"""Watched guests freeze, and nothing moves for a player who has asked for reduced motion."""
from chromium import open_page

# These times are in milliseconds.
AFTER_WALKING_IN = [2000, 2300, 2700]

# Says of each guest in a room whether they move, by seeking every animation to several times.
WHO_MOVES = """(room, times) => {
  const guests = all(".gait", all(".frame")[room])
  const boxes = guest => all("*", guest).map(part => part.getBoundingClientRect())
  const poses = times.map(time => {
    for (const animation of document.getAnimations()) animation.currentTime = time
    return guests.map(guest => JSON.stringify(boxes(guest)))
  })
  return guests.map((_, guest) => poses.some(pose => pose[guest] != poses[0][guest]))
}"""

# Gives all that was animated, and whether each balloon, ring and entry was in full view at once.
TOUR = """async () => {
  const animated = new Set(), shown = { ".balloon": [], ".ring": [], ".entry": [] }
  for (const kind of ["animationstart", "transitionrun"]) {
    addEventListener(kind, event => animated.add(event.animationName ?? event.propertyName), true)
  }

  async function look() {
    for (const it of document.getAnimations()) animated.add(it.animationName ?? it.transitionProperty)
    for (const selector in shown) {
      for (const part of all(selector)) {
        const { opacity, scale } = getComputedStyle(part)
        const isVisible = part.checkVisibility({ opacityProperty: true, visibilityProperty: true })
        shown[selector].push(isVisible && opacity == 1 && scale == "none")
      }
    }
    await new Promise(requestAnimationFrame)
  }

  for (let turn = 0; turn < 12; turn += 1) {
    if (turn > 0) await turnPage()
    findButton(`Watch the ${ROOMS[turn % 6]}`).focus()
    await look()
    await watch(turn % 6)
    await look()
    if (turn == 6) {
      await openDialog("Have a word")
      await look()
      await show("bertie", 1)
      await look()
    }
  }

  await openDialog("Let midnight strike")
  await look()
  press("Reveal everything")
  await appears(".reprint")
  await look()

  for (const [opener, closer] of [["How to play", "Back to the party"], ["Try this one again", "Stay"]]) {
    await openDialog(opener)
    await look()
    await closeDialog(closer)
    await look()
  }
  return [[...animated], shown]
}"""


def expect_freeze(page, room, moment):
    """Watches a room, and returns how many guests it holds."""
    before = page.call(WHO_MOVES, room, AFTER_WALKING_IN)
    assert all(before), f"{moment}, not everyone sways before the look: {before}"
    page.call("watch", room)
    after = page.call(WHO_MOVES, room, [0, 100, 400, *AFTER_WALKING_IN])
    assert after == [False] * len(before), f"{moment}, watched guests move: {after}"
    return len(after)


with open_page() as page:
    page.resize(1280, 900)
    page.open_party(73)
    crowded = page.call("() => all('.frame').findIndex(frame => all('.gait', frame).length > 0)")
    assert expect_freeze(page, crowded, "At party 73") == 6

    page.open_party(1)
    for turn in range(12):
        if turn > 0:
            page.call("turnPage")
        expect_freeze(page, turn % 6, f"On page {turn + 1} of the tour")

    # The tour does see motion, and parts that come late, where they're allowed.
    page.open_party(1)
    animated, shown = page.call(TOUR)
    assert {"sway", "pop", "appear", "filter"} <= set(animated), animated
    assert not any(all(at_once) for at_once in shown.values())

    page.reduce_motion()
    page.open_party(1)
    animated, shown = page.call(TOUR)
    assert not animated, f"With reduced motion, these still run: {animated}"
    for part, at_once in shown.items():
        assert at_once and all(at_once), f"With reduced motion, a {part} isn't shown at once"
