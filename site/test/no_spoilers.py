#!/usr/bin/env python3
"""Before midnight, the markup depends only on what the player may know.

This plays many evenings, and cuts each page into parts. Wherever the player knows the same about a
part, its markup has to be the same. So it catches a leak by a class, an attribute or a stray shape,
which no test of particular elements would think to look for.

It takes the names in the panels and the words of the notebook's entries as known, and leaves out
the words of small talk. before_midnight.tests checks those.
"""
import collections
import difflib
import random

from chromium import open_page

ROOMS = ["library", "drawing room", "music room", "conservatory", "gallery", "terrace"]

PLAY = """async looks => {
  document.body.style.display = "none"  // Drawing the page would take most of the time.

  const read = () => {
    const page = document.documentElement.cloneNode(true)
    const texts = (selector, within) => all(selector, within).map(part => part.textContent)
    const cut = selector => all(selector, page).map(part => (part.remove(), part.outerHTML))
    for (const balloon of all(".balloon", page)) balloon.lastChild.remove()
    cut("style, .issue")
    return {
      guests: all(".frame", page).map(frame => texts(".name-tag", frame)),
      heir: texts(".lineup li:has(.known) b", page)[0],
      notes: texts(".entry", page),
      panel: cut(".frame"),
      narrator: cut(".narrator p"),
      tab: cut("[role=tab]"),
      suspect: cut(".lineup li"),
      duty: cut(".duty"),
      entry: cut(".entry"),
      rest: [page.outerHTML],
    }
  }

  // The suspicions are the same at every party, so some are right and some are wrong.
  for (const [guest, suspect] of all(".lineup li").entries()) {
    for (const menu of all("select", suspect)) {
      menu.selectedIndex = guest % menu.length
      menu.dispatchEvent(new Event("change", { bubbles: true }))
    }
  }
  await appears(".frame .token:not(.heir)")

  const moments = []
  for (const [turn, room] of looks.entries()) {
    if (turn > 0) await turnPage()
    moments.push(read())
    await watch(room)
    moments.push(read())
  }

  all(".narrator button")[0].click()
  return [moments, (await appears(".midnight")).outerHTML]
}"""


def known_of_panel(room, now, last_page, looks, watched):
    guests = now["guests"][room]
    notes = [note for note in now["notes"] if f"the {ROOMS[room]} at" in note]
    came_from = {name: at for at, names in enumerate(last_page["guests"]) for name in names}
    lately = looks[::-1][:3]
    return {
        "room": ROOMS[room],
        "light": "open" if watched is None else "watched" if watched == room else "hidden",
        "guests": [(name, came_from.get(name), name == now["heir"]) for name in guests],
        "eyes": 3 - lately.index(room) if watched is None and room in lately else 0,
        "drawer": any("A drawer" in note for note in notes),
        "decoy": any("should be" in note for note in notes),
        "nook": any(f"the {ROOMS[room]}.”" in note for note in now["notes"]),
        "just found": [note for note in notes if note not in last_page["notes"]],
    }


def known_of_parts(turn, now, last_page, looks):
    """For each part of the page, gives all that it's allowed to depend on."""
    watched = looks[turn] if turn < len(looks) else None
    panels = [known_of_panel(room, now, last_page, looks, watched) for room in range(6)]
    if watched is None:
        narrator = (turn, now["heir"])
    else:
        traces = [note.lstrip("0123456789").split(".")[0] for note in panels[watched]["just found"]]
        narrator = (watched, now["guests"][watched], traces)

    signs = ["teacups", "A chair", "A drawer", "should be"]
    return {
        "panel": panels,
        "narrator": [narrator],
        "tab": [(page, turn, looks[page : page + 1]) for page in range(12)],
        "suspect": [(guest, now["heir"]) for guest in range(6)],
        "duty": [(sign, now["heir"], sum(sign in note for note in now["notes"])) for sign in signs],
        "entry": now["notes"],
        "rest": [(turn, watched is None, not now["notes"])],
    }


def difference(one, other):
    tags = [markup.replace("><", ">\n<").splitlines() for markup in (one, other)]
    return "\n".join(difflib.unified_diff(*tags, n=1, lineterm=""))


def parts_of_evening(page, party):
    looks = random.Random(party).choices(range(6), k=12)
    page.open_party(party)
    moments, last_guesses = page.call(PLAY, looks)
    yield "dialog", moments[0]["heir"], last_guesses, f"the last guesses at party {party}"
    for index, now in enumerate(moments):
        turn = index // 2
        last_page = moments[2 * turn - 1] if turn > 0 else {"guests": [], "notes": []}
        for kind, known in known_of_parts(turn, now, last_page, looks[: (index + 1) // 2]).items():
            for facts, markup in zip(known, now[kind], strict=True):
                yield kind, repr(facts), markup, f"page {turn + 1} of party {party}"


first_seen = {}
seen, compared = collections.Counter(), collections.Counter()
with open_page() as page:
    for party in range(7, 501, 7):
        for kind, facts, markup, where in parts_of_evening(page, party):
            seen[kind] += 1
            compared[kind] += (kind, facts) in first_seen
            expected, elsewhere = first_seen.setdefault((kind, facts), (markup, where))
            assert markup == expected, (
                f"The {kind} differs between {elsewhere} and {where}, "
                f"though the player knows the same: {facts}\n{difference(expected, markup)}"
            )

# The test would be empty if no two moments looked alike.
for kind in seen:
    print(f"{kind}: compared {compared[kind]} of {seen[kind]}")
assert len(seen) == 8 and all(compared[kind] > seen[kind] / 2 for kind in seen)
