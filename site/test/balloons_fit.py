#!/usr/bin/env python3
"""A line fits its balloon and its panel, and covers no name or number, wherever its speaker stands.

A long line seldom meets a crowded room. So this gathers the lines and the places of each kind of
balloon from many final comics, and then tries each line in each place.
"""
import collections
import random

from chromium import open_page

# Each is a party, and the keys of the rooms that are watched. All six guests share a room.
CROWDS = [
    (56, "424122542326"),  # The hunter woos the heir there.
    (7, "636225343644"),  # The magpie makes a swap there.
    (351, "165514636412"),  # The room is watched.
]

# Each also has its words, as a page, a guest and a trace. Between them, all three schemers own up.
CONFESSIONS = [
    (1, "121564341524", [(2, "bertie", 1), (7, "cosmo", 3)]),
    (1, "233163361123", [(4, "ezra", 1)]),
]

# The lines are tried on the terrace, where this evening's last look finds six pairs of cups.
MANY_TRACES = (51, "645314432136")

PLAY = """async (keys, words) => {
  document.body.style.display = "none"  // Drawing the page would take most of the time.
  await play(keys, words)
  await reveal()

  return all(".balloon").map(balloon => {
    const step = balloon.closest("figure").querySelector(".step")
    const occasion = step?.className ?? balloon.closest(".frame").dataset.light
    return [occasion, balloon.className, balloon.style.cssText, balloon.lastChild.textContent]
  })
}"""

MISFITS = """(occasion, classes, places, lines) => {
  const frame = all(".terrace:has(.ring.love_match)")[0], panel = frame.getBoundingClientRect()
  const [balloon] = all(".balloon", frame), [roomName] = all(".room-name", frame)
  const numbers = occasion == "watched" ? all(".trace-number", frame) : []
  const toRead = [
    ...ROOMS.map(room => ((roomName.firstChild.data = room), letters(roomName))),
    ...all(".name-tag", frame).map(letters),
    ...numbers.map(number => number.getBoundingClientRect()),
  ]

  balloon.className = classes
  return places.flatMap(place => lines.flatMap(line => {
    balloon.style.cssText = place
    balloon.lastChild.textContent = line
    const box = balloon.getBoundingClientRect()
    const isInside = box.top >= panel.top && box.left >= panel.left && box.right <= panel.right
    const isClear = !toRead.some(other => overlap(box, other))
    return isInside && isClear && balloon.scrollWidth <= balloon.clientWidth ? [] : [[line, place]]
  }))
}"""


def expect_fit(page, moment, kinds):
    for width in [1280, 660, 360]:
        page.resize(width, 900)
        misfits = []
        for kind in kinds:
            misfits += page.call(MISFITS, *kind, sorted(places[kind]), sorted(lines[kind]))
        assert not misfits, f"{moment} at {width}px, these don't fit: {misfits}"


at_random = [(party, random.Random(party).choices("123456", k=12)) for party in range(1, 25)]
places, lines = collections.defaultdict(set), collections.defaultdict(set)
with open_page() as page:
    for party, keys, *words in CROWDS + CONFESSIONS + at_random:
        page.open_party(party)
        for occasion, classes, place, line in page.call(PLAY, keys, *words):
            places[occasion, classes].add(place)
            lines[occasion, classes].add(line)

    # Small talk has three kinds, and each match has two. The snoop, the magpie and asides have one.
    assert len(places) == 10, list(places)
    party, keys = MANY_TRACES
    page.reduce_motion()
    page.open_party(party)
    page.call("play", keys)
    expect_fit(page, "In play", [kind for kind in places if kind[0] == "watched"])
    page.call("reveal")
    expect_fit(page, "In the final comic", places)
