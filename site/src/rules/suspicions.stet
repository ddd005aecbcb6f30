// What the player thinks that each guest is up to.
import json { Json }
import ./party { Guest, Party, Role }

pub table Suspicion | label: Str {
  undecided         | "Who knows?"
  sweetheart        | "Sweetheart"
  hunter            | "Fortune hunter"
  snoop             | "Snoop"
  magpie            | "Magpie"
  heir              | "Has a fortune"
}

pub Suspicion is Json

pub table truth(role: Role) -> Suspicion {
  :admirer or :beloved => :sweetheart
  :hunter              => :hunter
  :heir                => :heir
  :snoop               => :snoop
  :magpie              => :magpie
}

pub type Suspicions { by_guest: [Suspicion; 6] = [:undecided; 6] }
  // A fortune is a fact, and never a guess.
  claim not @by_guest.has(:heir)

pub Suspicions is Json

pub fn Suspicions.new() -> Suspicions { Suspicions {} }

pub fn Suspicions.note(edit self, guest: Guest, suspicion: Suspicion) {
  require suspicion != :heir

  @by_guest[Int(guest)] = suspicion
}

// The heir is known from the start.
pub fn Suspicions.about(self, party: Party, guest: Guest) -> Suspicion {
  claim (result == :heir) == (party.role(guest) == :heir)

  if party.role(guest) == :heir { :heir } else { @by_guest[Int(guest)] }
}

// How many of the five unknown guests the player has seen through.
pub fn Suspicions.right_count(self, party: Party) -> Int {
  Role.all.count(role => role != :heir and @about(party, party.guest(role)) == truth(role))
}
