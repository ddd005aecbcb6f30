// What the player thinks that each guest is up to.
import json { Json }
import ./evening { Evening }
import ./party { Guest, Party, Role }

pub table Suspicion | label: Str {
  undecided         | "Who knows?"
  sweetheart        | "Sweetheart"
  hunter            | "Fortune hunter"
  snoop             | "Snoop"
  magpie            | "Magpie"
  heir              | "Has a fortune"
}

pub Suspicion is Json

pub table truth(role: Role) -> Suspicion {
  :admirer or :beloved => :sweetheart
  :hunter              => :hunter
  :heir                => :heir
  :snoop               => :snoop
  :magpie              => :magpie
}

pub type Suspicions { by_guest: [Suspicion; 6] = [:undecided; 6] }
  // A fortune is a fact, and never a guess.
  claim not @by_guest.has(:heir)

pub Suspicions is Json

pub fn Suspicions.new() -> Suspicions { Suspicions {} }

pub fn Suspicions.note(edit self, guest: Guest, suspicion: Suspicion) {
  require suspicion != :heir

  @by_guest[Int(guest)] = suspicion
}

// The heir is known from the start.
pub fn Suspicions.about(self, party: Party, guest: Guest) -> Suspicion {
  claim (result == :heir) == (party.role(guest) == :heir)

  if party.role(guest) == :heir { :heir } else { @by_guest[Int(guest)] }
}

// What the player takes a guest for. A confession replaces whatever was noted, before it or after.
pub fn Suspicions.belief(self, evening: Evening, guest: Guest) -> Suspicion {
  spec has_owned_up = any exchange in evening.exchanges {
    exchange.word.guest == guest and exchange.confession is not none
  }

  claim result
    == if has_owned_up { truth(evening.party.role(guest)) } else { @about(evening.party, guest) }

  if evening.is_found_out(guest) { return truth(evening.party.role(guest)) }
  @about(evening.party, guest)
}

// How many of the five unknown guests the player has seen through.
pub fn Suspicions.right_count(self, evening: Evening) -> Int {
  Role.all.count(
    role => role != :heir and @belief(evening, evening.party.guest(role)) == truth(role)
  )
}
