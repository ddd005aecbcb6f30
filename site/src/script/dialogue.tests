import ../art/staging
import ../onlooker
import ../rules/comic { PrintedStep }
import ../rules/house { Room, turn_count }
import ../rules/party { PartyNumber, Role }
import ../rules/plots { Plot }
import ../rules/replay { replay }

// Balloons are laid out on the assumption that two speakers stand next to each other.
test "in any final comic, the speakers are in their panel, side by side" (
  number: PartyNumber,
  watches: [Room; 12],
) {
  played = replay(Party(number), watches)
  for turn in 0..turn_count {
    for room in Room.all {
      panel = comic.reprinted(played, turn, room)
      actors = staging.actors(panel)
      spoken = lines(played.party, panel)
      slots = spoken.filter_map(line => actors.find_where(actor => actor.guest == line.speaker))
      expect spoken.is_empty() == actors.is_empty()
      expect slots.size == spoken.size <= 2
      if slots.size == 2 { expect slots[1] == slots[0] + 1 }
    }
  }
}

// The claim on `lines` would still hold if a private line were pasted in among the small talk.
test "nothing that's said in private counts as small talk" {
  var private = List<Text>()
  for role in Role.all {
    for cue in 0..turn_count {
      private.push(secrets.aside(role, cue))
      private.push(secrets.regret(role, cue))
    }
  }

  for plot in Plot.all {
    for place_in_plot in 0..plot.goal {
      for (_, words) in secrets.speeches(PrintedStep {
        id: 0,
        plot,
        place_in_plot,
        trace_number: none,
      }) {
        private.push(words)
      }
    }
  }

  for guest in Guest.all {
    expect private.filter(words => small_talk.is_small_talk(guest, words)) == []
  }
}

test "a guest who's found out has the panel's line, unless they're watched or a step is taken there" {
  played = onlooker.sample_evening(each(onlooker.first_with_words..onlooker.sample_count))
  for turn in 0..turn_count {
    found_out = onlooker.roles_found_out(played, turn)
    for room in Room.all {
      panel = comic.reprinted(played, turn, room)
      is_sheepish = lines(played.party, panel).map(line => {
        role = played.party.role(line.speaker)
        expect found_out.has(role) or not is_regret(role, line.words)
        found_out.has(role) and is_regret(role, line.words)
      })

      has_floor = panel.light == :revealed
        and panel.steps.is_empty()
        and onlooker.roles_in(played, turn, room).any(role => found_out.has(role))
      expect if has_floor { is_sheepish == [true] } else { not is_sheepish.has(true) }
    }
  }
}

fn is_regret(role: Role, words: Str) -> Bool {
  any cue in 0..turn_count { secrets.regret(role, cue) == words }
}
