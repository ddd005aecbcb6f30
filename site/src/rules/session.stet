// What the player has done so far. The evening is replayed from this, so nothing else is stored.
import json { Json }
import ./evening { Evening }
import ./house { Room, turn_count }
import ./party { Guest, Party, PartyNumber }
import ./suspicions { Suspicion, Suspicions }

pub type Phase = choosing | watching | midnight
pub Phase is Json

pub type Session {
  pub readonly number: PartyNumber,
  pub readonly watches: List<Room> = [],
  pub readonly phase: Phase = :choosing,
  pub readonly suspicions: Suspicions = Suspicions(),
}
  claim match @phase {
    :choosing => @watches.size < turn_count
    :watching => 1 <= @watches.size <= turn_count
    :midnight => @watches.size == turn_count
  }
  // Only `watch` adds a look, and nothing takes one back or changes the party.
  claim every method except [watch] { @watches == old @watches }
  claim every method { @number == old @number }
  // Only `suspect` changes a suspicion, and none changes once the truth is out.
  claim every method except [suspect] { @suspicions == old @suspicions }
  claim every method { old @phase != :midnight or identical(self, old self) }

pub Session is Json

pub proof fn save_reads_back(session: Session) {
  claim json.try_decode<Session>(json.encode(session)) == session
}

pub fn Session.new(number: PartyNumber) -> Session {
  claim result.number == number and result.watches.is_empty()

  Session { number }
}

pub fn Session.evening(self) -> Evening {
  // It's the player's party, with just the player's looks, in order.
  claim result.party.number == @number and result.watches() == @watches

  evening.replay(Party(@number), @watches)
}

// The latest page of the comic that the player has reached.
pub fn Session.turn(self) -> house.Turn {
  if @phase == :choosing { @watches.size } else { @watches.size - 1 }
}

pub fn Session.watch(edit self, room: Room) {
  // A second click can't spend a second turn.
  claim @watches == if old @phase == :choosing { old @watches + [room] } else { old @watches }
  claim @phase == if old @phase == :choosing { Phase.watching } else { old @phase }

  if @phase != :choosing { return }
  @watches.push(room)
  @phase = :watching
}

pub fn Session.turn_page(edit self) {
  // The player is never stuck on a page, and only leaves one by a look.
  claim if old @phase == :watching { @phase != :watching } else { @phase == old @phase }

  if @phase != :watching { return }
  @phase = if @watches.size == turn_count { :midnight } else { :choosing }
}

pub fn Session.suspect(edit self, guest: Guest, suspicion: Suspicion) {
  // It's noted against this guest, and no other.
  claim @phase == :midnight or every party: Party {
    every other: Guest {
      @suspicions.about(party, other)
        == if other == guest and party.role(other) != :heir {
          suspicion
        } else {
          (old @suspicions).about(party, other)
        }
    }
  }

  if @phase != :midnight { @suspicions.note(guest, suspicion) }
}
