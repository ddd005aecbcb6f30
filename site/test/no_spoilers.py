#!/usr/bin/env python3
"""Before midnight, the markup depends only on what the player may know.

This plays many evenings, and cuts each page into parts. Wherever the player knows the same about a
part, its markup has to be the same. So it catches a leak by a class, an attribute or a stray shape,
which no test of particular elements would think to look for.

It takes the names in the panels and the words of the notebook's entries as known, and leaves out
the words of small talk. before_midnight.tests checks those. no_spoilers_in_words.py runs this with
quiet words, of which the player may know only whether the guest owned up.
"""
import collections
import difflib
import random
import re

from chromium import NAMES, ROOMS, open_page

# Each plot's trace has one of these in its entry in the notebook.
SIGNS = ["teacups", "A chair", "A drawer", "should be"]

PLAY = """async (looks, picks) => {
  document.body.style.display = "none"  // Drawing the page would take most of the time.

  const words = []
  const read = () => {
    const page = document.documentElement.cloneNode(true)
    const texts = (selector, within) => all(selector, within).map(part => part.textContent)
    const cut = selector => all(selector, page).map(part => (part.remove(), part.outerHTML))
    for (const balloon of all(".balloon", page)) balloon.lastChild.remove()
    cut("style, .issue")
    return {
      guests: all(".frame", page).map(frame => texts(".name-tag", frame)),
      heir: texts(".lineup li:has(.heir) b", page)[0],
      words: [...words],
      notes: texts(".entry", page),
      panel: cut(".frame"),
      narrator: cut(".narrator p"),
      tab: cut("[role=tab]"),
      suspect: cut(".lineup li"),
      duty: cut(".duty"),
      entry: cut("li:has(.entry)"),
      reply: cut(".reply"),
      record: cut(".word-had"),
      rest: [page.outerHTML],
    }
  }

  // The suspicions are the same at every party, so some are right and some are wrong.
  for (const [guest, suspect] of all(".lineup li").entries()) {
    for (const menu of all("select", suspect)) {
      menu.selectedIndex = guest % menu.length
      menu.dispatchEvent(new Event("change", { bubbles: true }))
    }
  }
  await appears(".frame .token:not(.heir)")

  async function haveWord(turn, room, pick) {
    const dialog = await openDialog("Have a word")
    choices.push([words.length, dialog.cloneNode(true)])
    const [guest, trace] = [".guests input", ".traces input"].map((kind, index) => {
      const input = all(kind)[pick[index] % all(kind).length]
      return input.click(), input
    })
    const name = guest.parentNode.textContent, note = trace.parentNode.textContent
    await appears("dialog .primary:enabled")
    press("Show the trace")
    words.push({ turn, room, name, note, ownsUp: !(await appears(".reply")).matches(".offended") })
  }

  const moments = [], choices = []
  for (const turn of looks.keys()) {
    const latest = words.at(-1)
    if (latest?.turn == turn - 1 && !latest.ownsUp) looks[turn] = latest.room
    if (turn > 0) await turnPage()
    moments.push([turn, turn, read()])
    await watch(looks[turn])
    moments.push([turn, turn + 1, read()])
    if (picks[turn] && findButton("Have a word")) {
      await haveWord(turn, looks[turn], picks[turn])
      moments.push([turn, turn + 1, read()])
    }
  }

  // A choice is known by its words, and the rest of the dialog by how many words have been had.
  const offers = choices.flatMap(([had, dialog]) => [
    ...all("label", dialog).map(label => (label.remove(), [label.textContent, label.outerHTML])),
    [had, dialog.outerHTML],
  ])

  return [looks, moments, offers, (await openDialog("Let midnight strike")).outerHTML]
}"""


def sign_of(word):
    return next(sign for sign in SIGNS if sign in word["note"])


def confessions(now):
    """Gives the kind of trace that each guest has owned up to."""
    return {word["name"]: sign_of(word) for word in now["words"] if word["ownsUp"]}


def apology(now, turn):
    offenses = [word for word in now["words"] if word["turn"] == turn - 1 and not word["ownsUp"]]
    return next(((word["name"], word["room"]) for word in offenses), None)


def can_have_word(now, turn, watched):
    if watched is None or turn == 11 or len(now["words"]) == 2:
        return False
    owned = confessions(now)
    signs = [sign for sign in SIGNS[1:] if sign not in owned.values()]
    return (
        all(word["turn"] != turn for word in now["words"])
        and any(name != now["heir"] and name not in owned for name in now["guests"][watched])
        and any(sign in note for sign in signs for note in now["notes"])
    )


def known_of_panel(room, now, last_page, looks, watched):
    title, guests = ROOMS[room].lower(), now["guests"][room]
    notes = [note for note in now["notes"] if f"the {title} at" in note]
    came_from = {name: at for at, names in enumerate(last_page["guests"]) for name in names}
    lately = looks[::-1][:3]
    owed = apology(now, len(looks)) if watched is None else None
    return {
        "room": title,
        "light": "open" if watched is None else "watched" if watched == room else "hidden",
        "guests": [(name, came_from.get(name), name == now["heir"]) for name in guests],
        "owned up": [confessions(now).get(name) for name in guests],
        "apology here": owed and owed[1] == room,
        "eyes": 3 - lately.index(room) if watched is None and room in lately else 0,
        "drawer": any("A drawer" in note for note in notes),
        "decoy": any("should be" in note for note in notes),
        "nook": any(f"the {title}.”" in note for note in now["notes"]),
        "just found": [note for note in notes if note not in last_page["notes"]],
    }


def known_of_parts(turn, now, last_page, looks, had_chance):
    """For each part of the page, gives all that it's allowed to depend on."""
    watched = looks[turn] if turn < len(looks) else None
    panels = [known_of_panel(room, now, last_page, looks, watched) for room in range(6)]
    can_talk = can_have_word(now, turn, watched)
    if watched is None:
        narrator = (turn, now["heir"], apology(now, turn))
    else:
        traces = [note.lstrip("0123456789").split(".")[0] for note in panels[watched]["just found"]]
        narrator = (watched, now["guests"][watched], traces, can_talk and not had_chance)

    owned = confessions(now)
    culprits = {sign: name for name, sign in owned.items()}
    traced = {sign: sum(sign in note for note in now["notes"]) for sign in SIGNS}
    answers = [(word["name"], word["ownsUp"] and sign_of(word)) for word in now["words"]]
    replies = [answer for answer, word in zip(answers, now["words"]) if word["turn"] == turn]
    return {
        "panel": panels,
        "narrator": [narrator],
        "tab": [(page, turn, looks[page : page + 1]) for page in range(12)],
        "suspect": [(name, now["heir"], owned.get(name)) for name in NAMES],
        "duty": [(sign, now["heir"], traced[sign], culprits.get(sign)) for sign in SIGNS],
        "entry": now["notes"],
        "reply": replies,
        "record": answers,
        "rest": [(turn, watched is None, not now["notes"], can_talk, len(answers))],
    }


def difference(one, other):
    tags = [markup.replace("><", ">\n<").splitlines() for markup in (one, other)]
    return "\n".join(difflib.unified_diff(*tags, n=1, lineterm=""))


def parts_of_evening(page, party, has_words):
    dice = random.Random(party)
    looks = dice.choices(range(6), k=12)
    picks = [has_words and dice.random() < 0.7 and dice.choices(range(60), k=2) for _ in looks]
    page.open_party(party)
    looks, moments, offers, last_guesses = page.call(PLAY, looks, picks)
    last = moments[-1][2]
    known = (last["heir"], sorted(confessions(last).items()))
    yield "dialog", repr(known), last_guesses, f"the last guesses at party {party}"
    for facts, markup in offers:
        yield "choice", facts, markup, f"a word at party {party}"

    pages, first_chance = {-1: {"guests": [], "notes": []}}, 12
    for turn, look_count, now in moments:
        pages[turn] = now
        parts = known_of_parts(turn, now, pages[turn - 1], looks[:look_count], first_chance < turn)
        if look_count > turn and can_have_word(now, turn, looks[turn]):
            first_chance = min(first_chance, turn)
        for kind, known in parts.items():
            for facts, markup in zip(known, now[kind], strict=True):
                if kind in ("reply", "record"):
                    markup = re.sub(r"trace \d+|\d+:\d\d", "", markup)  # The player chose these.
                yield kind, repr(facts), markup, f"page {turn + 1} of party {party}"


def compare(parties, has_words):
    """Returns how many parts of each kind were seen, and how many of those had been seen before."""
    first_seen = {}
    seen, compared = collections.Counter(), collections.Counter()
    with open_page() as page:
        for party in parties:
            for kind, facts, markup, where in parts_of_evening(page, party, has_words):
                seen[kind] += 1
                compared[kind] += (kind, facts) in first_seen
                expected, elsewhere = first_seen.setdefault((kind, facts), (markup, where))
                assert markup == expected, (
                    f"The {kind} differs between {elsewhere} and {where}, "
                    f"though the player knows the same: {facts}\n{difference(expected, markup)}"
                )

    for kind in seen:
        print(f"{kind}: compared {compared[kind]} of {seen[kind]}")
    return seen, compared


if __name__ == "__main__":
    seen, compared = compare(range(7, 501, 7), has_words=False)

    # The test would be empty if no two moments looked alike.
    assert len(seen) == 8 and all(compared[kind] > seen[kind] / 2 for kind in seen)
