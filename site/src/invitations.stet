// Going on to another party, and sharing one by a link.
import browser
import router
import widgets/dialog
import widgets/toasts
import ./game
import ./rules/party { PartyNumber, party_count }

fn go_to(number: PartyNumber) {
  while game.has_begun {
    asked_about = game.choices
    if not await agrees_to_go_to(number) { return }

    // The answer doesn't cover what another tab has played while the question was open.
    if game.choices == asked_about { break }
  }

  game.start(number)
}

fn agrees_to_go_to(number: PartyNumber) -> Bool {
  current = game.evening.party.number
  (question, accept) = if number == current {
    ("Start this party again?", "Start again")
  } else {
    ("Leave for another party?", "Leave")
  }

  loss = if game.phase == :midnight { "Your comic of" } else { "Your evening at" }
  detail = "{loss} Party No. {current} will be lost."
  await dialog.confirm(question, detail, accept: accept, decline: "Stay")
}

pub action try_again() {
  skip if running

  await go_to(game.evening.party.number)
}

pub action go_to_another() {
  skip if running

  // This skips ahead by less than a whole lap, so it never lands on the same party.
  number = (game.evening.party.number + Random.below(party_count - 1)) % party_count + 1
  await go_to(number)
}

// The number is taken out of the address, so that a reload doesn't accept the invitation again.
task accept_invitation {
  asked = router.query("party") else return
  router.replace("/")
  number = PartyNumber.of(asked.to_int() else 0) else {
    toasts.show("There’s no such party. They’re numbered from 1 to {party_count}.", kind: :warning)
    return
  }

  if number != game.evening.party.number { await go_to(number) }
}

pub action copy_invitation() {
  skip if running

  link = "{window.origin}/?party={game.evening.party.number}"
  if await Clipboard.write(link) {
    toasts.show("Link copied. Your friend gets the same party, with no spoilers.")
  } else {
    toasts.show("Send your friend this link: {link}", duration: 0s)
  }
}
