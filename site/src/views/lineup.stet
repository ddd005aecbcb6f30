// The six guests, with a place to note a suspicion of each.
import icons { Icon }
import ../art/heads { Portrait }
import ../game
import ../rules/party { Guest }
import ../rules/suspicions { Suspicion }

pub view Lineup() {
  <ul class="lineup" aria-label="Your suspicions">
    for guest in Guest.all {
      <Suspect guest={guest} suspicion={game.suspicion(guest)}/>
    }
  </ul>
}

view Suspect(guest: Guest, suspicion: Suspicion) {
  <li>
    <Portrait guest={guest}/>
    <p><b>{guest.first_name}</b><small>{guest.description}</small></p>
    if suspicion == :heir or game.evening.is_found_out(guest) {
      <span class="known"><Badge suspicion={suspicion}/>{suspicion.label}</span>
    } else {
      <select
        aria-label="Suspect {guest.first_name}"
        value={suspicion}
        on.change={game.suspect(guest, value)}
      >
        for choice in Suspicion.all if choice != :heir {
          <option value={choice.name}>{choice.label}</option>
        }
      </select>
    }
  </li>
}

pub view Badge(suspicion: Suspicion) {
  if suspicion == :undecided { return }
  <span class="token {suspicion.name}" role="img" aria-label={suspicion.label}>
    match suspicion {
      :undecided => {}
      :sweetheart => <Icon name={icons.heart}/>
      :hunter => <Icon name={icons.pound_sterling}/>
      :snoop => <Icon name={icons.search}/>
      :magpie => <Icon name={icons.bird}/>
      :heir => <Icon name={icons.gem}/>
    }
  </span>
}
