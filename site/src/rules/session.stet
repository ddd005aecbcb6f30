// What the player has done so far. The evening is replayed from this, so nothing else is stored.
import json { Json }
import ./evening { Evening }
import ./house { Room, turn_count }
import ./party { Guest, Party, PartyNumber }
import ./suspicions { Suspicion, Suspicions }

pub type Phase = choosing | watching | midnight
pub Phase is Json

pub type Session {
  pub readonly number: PartyNumber,
  pub readonly watches: List<Room> = [],
  pub readonly phase: Phase = :choosing,
  pub readonly suspicions: Suspicions = Suspicions {},
}
  claim match @phase {
    :choosing => @watches.size < turn_count
    :watching => 1 <= @watches.size <= turn_count
    :midnight => @watches.size == turn_count
  }

pub Session is Json

pub fn Session.new(number: PartyNumber) -> Session { Session { number } }

pub fn Session.evening(self) -> Evening { evening.replay(Party(@number), @watches) }

// The latest page of the comic that the player has reached.
pub fn Session.turn(self) -> house.Turn {
  if @phase == :choosing { @watches.size } else { @watches.size - 1 }
}

pub fn Session.watch(edit self, room: Room) {
  // A second click can't spend a second turn.
  claim @watches == if old @phase == :choosing { old @watches + [room] } else { old @watches }
  claim @phase != :choosing

  if @phase != :choosing { return }
  @watches.push(room)
  @phase = :watching
}

pub fn Session.turn_page(edit self) {
  if @phase != :watching { return }
  @phase = if @watches.size == turn_count { :midnight } else { :choosing }
}

// Suspicions can't be changed once the truth is out.
pub fn Session.suspect(edit self, guest: Guest, suspicion: Suspicion) {
  if @phase != :midnight { @suspicions.by_guest[Int(guest)] = suspicion }
}
