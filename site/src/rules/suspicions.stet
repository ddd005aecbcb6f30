// What the player thinks that each guest is up to.
import json { Json }
import ./party { Guest, Party, Role }

pub table Suspicion | label: Str {
  undecided         | "Who knows?"
  sweetheart        | "Sweetheart"
  hunter            | "Fortune hunter"
  snoop             | "Snoop"
  magpie            | "Magpie"
  heir              | "Has a fortune"
}

pub Suspicion is Json

pub table truth(role: Role) -> Suspicion {
  :admirer or :beloved => :sweetheart
  :hunter              => :hunter
  :heir                => :heir
  :snoop               => :snoop
  :magpie              => :magpie
}

pub data Suspicions { by_guest: [Suspicion; 6] = [:undecided; 6] }
pub Suspicions is Json

// The heir is known from the start.
pub fn Suspicions.about(self, party: Party, guest: Guest) -> Suspicion {
  claim (result == :heir) == (party.role(guest) == :heir)

  if party.role(guest) == :heir { :heir } else { @by_guest[Int(guest)] }
}

// How many of the five unknown guests the player has seen through.
pub fn Suspicions.right_count(self, party: Party) -> Int {
  Role.all.count(role => role != :heir and @about(party, party.guest(role)) == truth(role))
}
