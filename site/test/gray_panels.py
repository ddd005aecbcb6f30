#!/usr/bin/env python3
"""The five unwatched panels fade to gray, and all others are in color, going by their pixels."""
from chromium import open_page

# Gives the share of each panel's pixels that have any color. The grays are a little warm.
COLORED_SHARES = """async (png, selector) => {
  const bytes = Uint8Array.from(atob(png), letter => letter.charCodeAt(0))
  const picture = await createImageBitmap(new Blob([bytes]))
  const canvas = new OffscreenCanvas(picture.width, picture.height).getContext("2d")
  canvas.drawImage(picture, 0, 0)

  // Badges, the nook's heart and a followed trace's number keep their colors in a gray panel.
  for (const mark of all(".token, .nook, .left-here")) {
    const { x, y, width, height } = mark.getBoundingClientRect()
    canvas.clearRect(x - 2, y - 2, width + 4, height + 4)
  }

  return all(selector).map(panel => {
    const { x, y, width, height } = panel.getBoundingClientRect()
    if (y < 0 || y + height > picture.height) throw new Error("a panel is off the screen")
    const { data } = canvas.getImageData(x + 1, y + 1, width - 2, height - 2)
    let colored = 0
    for (let at = 0; at < data.length; at += 4) {
      const red = data[at], green = data[at + 1], blue = data[at + 2]
      if (Math.max(red, green, blue) - Math.min(red, green, blue) > 12) colored += 1
    }
    return colored / (data.length / 4)
  })
}"""

FINISH_FADING = """() => {
  for (const animation of document.getAnimations()) {
    if (animation.effect.getTiming().iterations < Infinity) animation.finish()
  }
}"""

# Follows a trace, and gives the outlines of the marked panel and the watched one.
OUTLINES = """async () => {
  return [await followLatestTrace(), all("#watched")[0]].map(panel => {
    const { outlineStyle, outlineColor, boxShadow } = getComputedStyle(panel)
    return outlineStyle == "none" ? boxShadow : `${outlineStyle} ${outlineColor}`
  })
}"""


def expect_colors(page, moment, watched=None, panels=".frame"):
    page.call(FINISH_FADING)
    png = page.send("Page.captureScreenshot", optimizeForSpeed=True)["data"]
    shares = page.call(COLORED_SHARES, png, panels)
    assert len(shares) == 6, shares
    for room, share in enumerate(shares):
        # The least colorful panel is the reprint's deserted terrace, half of which is pale stone.
        is_right = share > 0.4 if watched in (None, room) else share == 0
        assert is_right, f"{moment}, panel {room + 1} is {share:.2%} in color"


with open_page() as page:
    for party, width in [(179, 1280), (73, 360)]:
        page.resize(width, 900)
        page.open_party(party)
        for turn in range(12):
            moment = f"On page {turn + 1} at {width}px"
            if turn > 0:
                page.call("turnPage")
            expect_colors(page, f"{moment}, before the look")
            page.call("watch", turn % 6)
            expect_colors(page, f"{moment}, after the look", watched=turn % 6)

        page.call("reread", 2)
        expect_colors(page, f"Rereading page 3 at {width}px", watched=2)
        page.call("reread", 11)
        page.call("reveal")
        page.resize(width, 2400)
        page.call("() => all('.page-9')[0].scrollIntoView({ behavior: 'instant' })")
        expect_colors(page, f"In the reprint at {width}px", panels=".page-9 .frame")

    # A marked panel stays gray, and its outline differs from the watched one's in line and color.
    page.resize(1280, 900)
    page.open_party(1)
    page.call("play", "12")
    outlines = page.call(OUTLINES)
    assert outlines == ["dashed rgb(28, 85, 181)", "rgb(184, 50, 42) 0px 0px 0px 4px"], outlines
    expect_colors(page, "Following a trace", watched=0, panels=".frame .picture")
