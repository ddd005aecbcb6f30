#!/usr/bin/env python3
"""However many traces a look finds, their numbers and every name in the panel can be read.

Many traces are seldom found in a crowd. So this gathers the places where a crowd of each size
stands, and then tries each name in each place, beside each count of numbers.
"""
from chromium import NAMES, open_page

# A match may take all its steps in one room, and the other plots only one.
MOST_TRACES = {"love_match": 6, "bad_match": 5, "snooping": 1, "swapping": 1}

REDRAW = """(places, counts) => {
  const frame = all(".frame:has(.ring.bad_match):has(.token)")[0]
  const [tag] = all(".name-tag:has(.token)", frame), [ring] = all(".ring.bad_match", frame)
  for (const part of all(".ring, .balloon", frame)) part.remove()
  drawCrowd(frame, tag, places)

  for (const [plot, count] of Object.entries(counts)) {
    frame.append(ring.cloneNode(true))
    frame.lastChild.classList.replace("bad_match", plot)
    const [number] = all(".trace-number", frame.lastChild)
    number.parentNode.replaceChildren(...Array.from(Array(count), () => number.cloneNode(true)))
  }

  frame.id = "redrawn"
  frame.scrollIntoView({ behavior: "instant", block: "center" })
}"""

FAULTS = """names => {
  const frame = all("#redrawn")[0], panel = frame.getBoundingClientRect(), faults = []
  nameCrowd(frame, names)

  for (const number of all(".trace-number", frame)) {
    const box = number.getBoundingClientRect()
    if (box.left < panel.left || box.right > panel.right || box.bottom > panel.bottom) {
      faults.push("a number is cut off")
    }

    for (const other of all(".room-name, .name-tag, .token, .trace-number", frame)) {
      if (other != number && overlap(box, other.getBoundingClientRect())) {
        faults.push(`a number meets ${other.ariaLabel ?? other.textContent}`)
      }
    }
  }

  // A ring may pass behind a name.
  for (const label of all(".room-name, .name-tag", frame)) {
    const { left, right, top, bottom } = letters(label)
    const corners = [left + 1, right - 1].flatMap(x => [[x, top + 1], [x, bottom - 1]])
    if (corners.some(corner => document.elementFromPoint(...corner).closest(".ring"))) {
      faults.push(`a ring covers ${label.textContent}`)
    }
  }
  return faults
}"""


def expect_all_readable(page, crowds, moment):
    for width in [1280, 660, 360]:
        page.resize(width, 900)
        faults = set()
        for size in range(1, 7):
            for count in range(1, 7):
                counts = {plot: min(count, most) for plot, most in MOST_TRACES.items()}
                page.call(REDRAW, crowds[size], counts)
                for shift in range(6):
                    found = page.call(FAULTS, NAMES[shift:] + NAMES[:shift])
                    faults.update(f"{fault}, among {size}" for fault in found)
        assert not faults, f"{moment} at {width}px: {sorted(faults)}"


with open_page() as page:
    page.reduce_motion()
    crowds = page.gather_crowds()
    page.open_party(139)
    page.call("play", "253355446123")
    page.call("reveal")
    expect_all_readable(page, crowds, "In the final comic")
    page.open_party(139)
    page.call("play", "253355446")
    expect_all_readable(page, crowds, "In play")
