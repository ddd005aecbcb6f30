// What the player has done so far. The evening is replayed from this, so nothing else is stored.
import json { Json }
import ./evening { Evening }
import ./house { Room, turn_count }
import ./party { Guest, Party, PartyNumber }
import ./replay { replay, replay_adds_the_word }
import ./suspicions { Suspicion, Suspicions }
import ./words { Word }

pub type Phase = choosing | watching | midnight
pub Phase is Json

pub type Session {
  pub readonly number: PartyNumber,
  pub readonly watches: List<Room> = [],
  pub readonly phase: Phase = :choosing,
  pub readonly suspicions: Suspicions = Suspicions(),
  pub readonly words: List<Word> = [],
}
  claim match @phase {
    :choosing => @watches.size < turn_count
    :watching => 1 <= @watches.size <= turn_count
    :midnight => @watches.size == turn_count
  }
  claim every word in @words { word.turn < @watches.size }
  // Only `watch` adds a look, and nothing takes one back or changes the party.
  claim every method except [watch] { @watches == old @watches }
  claim every method { @number == old @number }
  // Only `have_word` adds a word, and nothing takes one back.
  claim every method except [have_word] { @words == old @words }
  // The game never makes a save that it would refuse to read.
  claim every method { stays_fair(old self, self) }
  // Only `suspect` changes a suspicion, and none changes once the truth is out.
  claim every method except [suspect] { @suspicions == old @suspicions }
  claim every method { old @phase != :midnight or identical(self, old self) }

pub Session is Json

pub proof fn save_reads_back(session: Session) {
  claim json.try_decode<Session>(json.encode(session)) == session
}

// A save makes no sense if it has a word that the rules don't allow, or walks out on an apology.
pub fn read_save(text: Str) -> Session? {
  session = try json.try_decode<Session>(text)
  if session.is_fair() { session } else { none }
}

fn Session.is_fair(self) -> Bool {
  played = @evening()
  played.words() == @words and played.exchanges.all(exchange => {
    turn = exchange.word.turn
    exchange.confession is not none
      or turn + 1 == @watches.size
      or @watches[turn + 1] == @watches[turn]
  })
}

spec fn stays_fair(before: Session, after: Session) -> Bool {
  if before.is_fair() returns true and after.is_fair() returns is_fair { is_fair }
}

// That covers a new evening, and every save from before there were words.
pub proof fn any_looks_are_fair(session: Session) {
  require session.words.is_empty()

  claim if session.is_fair() returns is_fair { is_fair }
}

pub fn Session.new(number: PartyNumber) -> Session {
  claim result.number == number and result.watches.is_empty() and result.words.is_empty()

  Session { number }
}

pub fn Session.evening(self) -> Evening {
  // It's the player's party, with just the player's looks, in order.
  claim result.party.number == @number and result.watches() == @watches

  replay(Party(@number), @watches, @words)
}

// The latest page of the comic that the player has reached.
pub fn Session.turn(self) -> house.Turn {
  if @phase == :choosing { @watches.size } else { @watches.size - 1 }
}

pub fn Session.watch(edit self, room: Room) {
  // A second click can't spend a second turn, and there's no walking out on an apology.
  spec is_allowed = old @phase == :choosing and (old self).evening().can_watch(room)
  claim @watches == if is_allowed { old @watches + [room] } else { old @watches }
  claim @phase == if is_allowed { Phase.watching } else { old @phase }

  if @phase != :choosing or not @evening().can_watch(room) { return }
  @watches.push(room)
  @phase = :watching
}

// `begun` is the session as it was when the player began to choose. Returns whether it was had.
pub fn Session.have_word(edit self, begun: Session, guest: Guest, trace_number: Int) -> Bool {
  // It's had between a look and the turn of the page, and only if nothing has been played since.
  spec chosen = Word { turn: (old self).turn(), guest, trace: trace_number }
  claim result
    == (old self == begun and old @phase == :watching and (old self).evening().allows(chosen))
  claim if result {
    @words == old @words + [chosen] and @phase == :watching
  } else {
    identical(self, old self)
  }

  word = Word { turn: @turn(), guest, trace: trace_number }
  if self != begun or @phase != :watching or not @evening().allows(word) { return false }
  @words.push(word)
  prove stays_fair(begun, self) by {
    if begun.is_fair() returns true {
      replay_adds_the_word(Party(@number), @watches, begun.words, @words)
    }
  }

  true
}

pub fn Session.turn_page(edit self) {
  // The player is never stuck on a page, and only leaves one by a look.
  claim if old @phase == :watching { @phase != :watching } else { @phase == old @phase }

  if @phase != :watching { return }
  @phase = if @watches.size == turn_count { :midnight } else { :choosing }
}

pub fn Session.suspect(edit self, guest: Guest, suspicion: Suspicion) {
  // It's noted against this guest, and no other.
  claim @phase == :midnight or every party: Party {
    every other: Guest {
      @suspicions.about(party, other)
        == if other == guest and party.role(other) != :heir {
          suspicion
        } else {
          (old @suspicions).about(party, other)
        }
    }
  }

  if @phase != :midnight { @suspicions.note(guest, suspicion) }
}
