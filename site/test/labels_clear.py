#!/usr/bin/env python3
"""In any window that the game is meant for, nothing covers a room's name, a guest's or the heart.

Labels seldom all meet in one panel. So in each state of the page, this gives every room the heart,
and every open one three eyes. Then it tries a crowd of each size in each room, all with badges.
"""
from chromium import NAMES, open_page

# A panel is at its smallest just after a change of layout, or in the lowest window.
WINDOWS = [(width, 900) for width in [320, 360, 400, 479, 480, 560, 639, 640, 860, 880, 1100, 1280]]
WINDOWS += [(320, 480), (560, 280), (1920, 280)]

# The longest name stands beside each of the next longest, and next but one to them.
BY_INITIAL = {name[0]: name for name in NAMES}
ORDERS = [
    [BY_INITIAL[initial] for initial in order]
    for order in ["ABCDEF", "CAFBDE", "EBFCDA", "CFABED", "FACBDE"]
]

# At party 12, the second look finds the love note. Each state goes on from there, and has
# copies of that page's heart and of a name with a badge.
BEGIN = """async () => {
  await play("51")
  window.heart = all(".nook")[0]
  window.sampleTag = all(".name-tag:has(.token)")[0]
}"""

STATES = {
    "After a look": "() => {}",
    "Before a look": "turnPage",
    "Following a trace": "async () => { await followLatestTrace() }",
    "In the final comic": "async () => { await turnPage(); await play('2346512346'); await reveal() }",
}

ADD_LABELS = """() => {
  for (const page of all(".reprint:not(.page-2)")) page.remove()
  const [eyes] = all(".eyes:has(:nth-child(3))")
  for (const frame of all(".frame")) {
    all(".nook, .eyes", frame).forEach(label => label.remove())
    all(".room-name", frame)[0].append(heart.cloneNode(true))
    if (eyes) frame.append(eyes.cloneNode(true))
  }
  for (const button of all(".watch")) button.classList.add("only")
}"""

FAULTS = """(crowds, orders) => {
  const LABELS = `.room-name, .name-tag, .token, .meanwhile, .eyes, .watch span, .balloon,
    .trace-number, .left-here, .stamp`
  const boxOf = part => part.getBoundingClientRect()
  const nameOf = part => part.classList[0] ?? part.textContent
  const isInside = (inner, outer) => inner.left >= outer.left && inner.right <= outer.right
    && inner.top >= outer.top && inner.bottom <= outer.bottom
  const faults = new Set()

  function check(frame) {
    const fault = what => faults.add(`${what} (${frame.dataset.light})`)
    const labels = all(LABELS, frame).map(label => [label, boxOf(label)])
    for (const part of all(".room-name, .name-tag, .nook svg", frame)) {
      const own = part.closest(".room-name, .name-tag")
      const [name, box] = part == own ? [nameOf(part), letters(part)] : ["heart", boxOf(part)]
      const isRooms = own.matches(".room-name")
      if (!isInside(box, boxOf(frame))) fault(`${name} is cut off`)
      if (isRooms && !isInside(box, boxOf(own))) fault(`${name} spills out of its box`)
      for (const [label, cover] of labels) {
        if (label != own && overlap(box, cover)) fault(`${nameOf(label)} covers ${name}`)
      }

      const least = isRooms ? 9 : 7
      if (parseFloat(getComputedStyle(own).fontSize) < least) fault(`${name} is under ${least}px`)
    }
  }

  for (const places of crowds) {
    for (const frame of all(".frame")) drawCrowd(frame, sampleTag, places)
    for (const names of orders) {
      for (const frame of all(".frame")) nameCrowd(frame, names)
      all(".frame").forEach(check)
    }
  }
  return [...faults]
}"""

with open_page() as page:
    page.reduce_motion()
    crowds = page.gather_crowds()
    faults = []
    for state, steps in STATES.items():
        page.open_party(12)
        page.call(BEGIN)
        page.call(steps)
        page.call(ADD_LABELS)
        for width, height in WINDOWS:
            page.resize(width, height)
            found = page.call(FAULTS, [crowds[size] for size in range(1, 7)], ORDERS)
            faults += [f"{state}, in {width} by {height}, {fault}" for fault in found]
    assert not faults, "\n".join(faults)
