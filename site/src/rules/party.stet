// A party is all that's settled before the evening begins. It follows from the party's number, so
// that an evening can be saved, replayed and shared.
import json { Json }
import random
import ./house { Room, Turn }

pub table Guest | first_name: Str | description: Str {
  augusta       | "Augusta"       | "a dowager"
  bertie        | "Bertie"        | "a man of leisure"
  cosmo         | "Cosmo"         | "a colonel"
  dolly         | "Dolly"         | "an actress"
  ezra          | "Ezra"          | "a professor"
  farida        | "Farida"        | "an aviator"
}

pub Guest is Json

// The admirer and the beloved are the two sweethearts. The hunter is after the heir's fortune.
pub type Role = admirer | beloved | hunter | heir | snoop | magpie

pub fn Role.is_sweetheart(self) -> Bool { self == :admirer or self == :beloved }

pub const party_count = 500
pub type PartyNumber = Int where 1 <= it <= party_count

// `cast` has a guest for each role. The nook is the room where the sweethearts try to meet.
pub type Party { pub readonly number: PartyNumber, pub readonly nook: Room, cast: [Guest; 6] }
  claim every guest: Guest { @cast.has(guest) }

pub fn Party.new(number: PartyNumber) -> Party {
  claim result.number == number

  var dice = random.new(number)
  var cast: [Guest; 6] = [:augusta, :bertie, :cosmo, :dolly, :ezra, :farida]
  dice.shuffle(edit cast)
  Party { number, nook: Room.all[dice.below(6)], cast }
}

pub fn Party.guest(self, role: Role) -> Guest { @cast[Int(role)] }

pub fn Party.role(self, guest: Guest) -> Role {
  claim @guest(result) == guest
  claim never panics

  Role.all.first_where(role => @guest(role) == guest) else panic("every guest is dealt a role")
}

pub const max_whim = 5
pub type Whim = Int where 0 <= it <= max_whim

// How much someone happens to fancy a room on one turn.
pub fn Party.whim(self, turn: Turn, role: Role, room: Room) -> Whim {
  var dice = random.stream(@number, 1 + turn * 36 + Int(role) * 6 + Int(room))
  dice.below(max_whim + 1)
}
