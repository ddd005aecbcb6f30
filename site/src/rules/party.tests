test "every guest has a role of their own" (number: PartyNumber) {
  party = Party(number)
  for role in Role.all { expect party.role(party.guest(role)) == role }
}

test "any guest may have any role, and any room may be the nook" {
  var castings = Set<(Guest, Role)>(), nooks = Set<Room>()
  for number in 1..=party_count {
    party = Party(number)
    nooks.add(party.nook)
    for role in Role.all { castings.add((party.guest(role), role)) }
  }

  expect castings.size == 36
  expect nooks.size == 6
}
