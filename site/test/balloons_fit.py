#!/usr/bin/env python3
"""A line fits its balloon and its panel, wherever its speaker stands.

A long line seldom meets a crowded room. So this gathers the lines and the places of each kind of
balloon from many final comics, and then tries each line in each place.
"""
import collections
import random

from chromium import open_page

# Each is a party, and the keys of the rooms that are watched. All six guests share a room.
CROWDS = [
    (56, "424122542326"),  # The hunter woos the heir there.
    (7, "636225343644"),  # The magpie makes a swap there.
    (351, "165514636412"),  # The room is watched.
]

PLAY = """async keys => {
  document.body.style.display = "none"  // Drawing the page would take most of the time.
  await play(keys)
  await reveal()

  return all(".balloon").map(balloon => {
    const secret = balloon.closest("figure").querySelector(".secret")
    const occasion = secret?.className ?? balloon.closest(".frame").dataset.light
    return [occasion, balloon.className, balloon.style.cssText, balloon.lastChild.textContent]
  })
}"""

MISFITS = """(classes, places, lines) => {
  document.body.style.display = ""
  const balloon = all(".balloon")[0], frame = balloon.closest(".frame")
  balloon.className = classes
  return places.flatMap(place => lines.flatMap(line => {
    balloon.style.cssText = place
    balloon.lastChild.textContent = line
    const box = balloon.getBoundingClientRect(), panel = frame.getBoundingClientRect()
    const isInside = box.top >= panel.top && box.left >= panel.left && box.right <= panel.right
    return isInside && balloon.scrollWidth <= balloon.clientWidth ? [] : [[line, place]]
  }))
}"""

at_random = [(party, random.Random(party).choices("123456", k=12)) for party in range(1, 25)]
places, lines = collections.defaultdict(set), collections.defaultdict(set)
with open_page() as page:
    for party, keys in CROWDS + at_random:
        page.open_party(party)
        for occasion, classes, place, line in page.call(PLAY, keys):
            places[occasion, classes].add(place)
            lines[occasion, classes].add(line)

    # Small talk has three kinds, and each match has two. The snoop, the magpie and asides have one.
    assert len(places) == 10, list(places)
    for width in [1280, 660, 360]:
        page.resize(width, 900)
        misfits = []
        for kind in places:
            misfits += page.call(MISFITS, kind[1], sorted(places[kind]), sorted(lines[kind]))
        assert not misfits, f"At {width}px, these don't fit: {misfits}"
