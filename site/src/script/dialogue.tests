import ../art/staging
import ../rules/evening
import ../rules/house { Room, turn_count }
import ../rules/party { PartyNumber }

// Balloons are laid out on the assumption that two speakers stand next to each other.
test "in any final comic, the speakers are in their panel, side by side" (
  number: PartyNumber,
  watches: [Room; 12],
) {
  played = evening.replay(Party(number), watches)
  for turn in 0..turn_count {
    for room in Room.all {
      panel = comic.reprinted(played, turn, room)
      actors = staging.actors(panel)
      spoken = lines(played.party, panel)
      slots = spoken.filter_map(line => actors.find_where(actor => actor.guest == line.speaker))
      expect spoken.is_empty() == actors.is_empty()
      expect slots.size == spoken.size <= 2
      if slots.size == 2 { expect slots[1] == slots[0] + 1 }
    }
  }
}
