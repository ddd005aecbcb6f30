#!/usr/bin/env python3
"""Every button's letters stand out, in light mode and dark, including those that Stet draws."""
from chromium import open_page

# WCAG asks this much of ordinary text.
LEAST_CONTRAST = 4.5

TOUR = """async () => {
  const canvas = new OffscreenCanvas(1, 1).getContext("2d", { willReadFrequently: true })

  // Paints colors over each other, and gives the brightness of the result.
  function luminance(colors) {
    for (const color of ["white", ...colors]) (canvas.fillStyle = color), canvas.fillRect(0, 0, 1, 1)
    const [red, green, blue] = [...canvas.getImageData(0, 0, 1, 1).data].map(byte => byte / 255)
      .map(share => share <= 0.04045 ? share / 12.92 : ((share + 0.055) / 1.055) ** 2.4)
    return 0.2126 * red + 0.7152 * green + 0.0722 * blue + 0.05
  }

  const grounds = part => part ? [...grounds(part.parentElement), getComputedStyle(part).backgroundColor] : []
  const contrasts = []
  function read() {
    for (const button of all("button:enabled:not([aria-disabled=true])")) {
      const lettered = all("span:only-child", button)[0] ?? button
      const ground = luminance(grounds(lettered))
      const ink = luminance([...grounds(lettered), getComputedStyle(lettered).color])
      const label = button.textContent || button.ariaLabel
      contrasts.push([label, Math.max(ink, ground) / Math.min(ink, ground)])
    }
  }

  async function readDialog(opener, closer) {
    await openDialog(opener)
    read()
    await closeDialog(closer)
  }

  read()
  fillStorage()
  await play("12")
  await appears("[role=alert] button")
  await readDialog("How to play", "Back to the party")
  await readDialog("New party", "Stay")
  await readDialog("Have a word", "Never mind")
  await turnPage()
  await play("3456123456")
  await readDialog("Let midnight strike", "Let me think")
  await reveal()
  press("Invite a friend")
  await appears("[data-kind] button")
  read()
  return contrasts
}"""

with open_page() as page:
    for mode in ["light", "dark"]:
        page.reduce_motion(color_scheme=mode)
        page.open_party(1)
        contrasts = page.call(TOUR)
        assert {"Dismiss", "Turn the page", "Stay"} <= {label for label, _ in contrasts}
        faint = {(label, round(ratio, 2)) for label, ratio in contrasts if ratio < LEAST_CONTRAST}
        assert not faint, f"In {mode} mode, these can't be read: {sorted(faint)}"
