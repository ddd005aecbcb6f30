#!/usr/bin/env python3
"""If the browser refuses the clipboard, the invitation's link is shown until it's closed.

A page test's clipboard never refuses, so this case can't be in invitations.tests.
"""
from chromium import open_page

INVITE = """async () => {
  await play("123456123456")
  await reveal()
  navigator.clipboard.writeText = async () => { throw new DOMException("No", "NotAllowedError") }
  press("Invite a friend")
  await appears(".toast")
}"""

# A link that's copied has an ordinary message, which goes by itself.
OUTLAST_A_LATER_MESSAGE = """async () => {
  navigator.clipboard.writeText = async () => {}
  press("Invite a friend")
  await appears(".toast + .toast")
  await appears("main:not(:has(.toast + .toast))")
}"""

CLOSE = """async () => {
  press("Dismiss")
  await appears("main:not(:has(.toast))")
}"""

MESSAGES = "() => all('.toast span').map(message => message.textContent)"

with open_page() as page:
    page.open_party(1)
    for steps in [INVITE, OUTLAST_A_LATER_MESSAGE]:
        page.call(steps)
        messages = page.call(MESSAGES)
        assert messages == [f"Send your friend this link: {page.origin}/?party=1"], messages
    page.call(CLOSE)
