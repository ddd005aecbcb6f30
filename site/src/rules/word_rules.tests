import ./house { Room }
import ./tour { after_keys, word }
import ./traces
import ./verdict { stars }

fn progress(played: Evening) -> List<Int> {
  Plot.all.map(plot => plots.progress(played.steps, plot))
}

fn confessions(played: Evening) -> List<Plot?> { played.exchanges.map(it => it.confession) }

fn company(played: Evening, page: Int, room: Room) -> List<Guest> {
  traces.guests_in(played.party, played.scenes[page - 1].places, room)
}

// Every word that could be had on the latest page.
fn allowed(played: Evening) -> List<(Guest, Int)> {
  Guest.all
    .flat_map(guest => List.filled_by(22, index => word(played.turn(), guest, index - 1)))
    .filter(it => played.allows(it))
    .map(it => (it.guest, it.trace))
}

fn watchable(played: Evening) -> List<Room> { Room.all.filter(room => played.can_watch(room)) }

test "a word needs a guest in the watched room, a trace that isn't teacups, and a page to come" {
  for keys in ["1", "1234", "123456123456"] { expect allowed(after_keys(keys)) == [] }
  expect allowed(after_keys("12345")) == [(:bertie, 1), (:bertie, 2)]
  expect allowed(after_keys("1234561"))
    == [Guest.augusta, :bertie, :dolly].flat_map(guest => [1, 2, 3, 6].map(it => (guest, it)))
  expect progress(after_keys("123456123456")) == [5, 3, 3, 2]
}

test "a guest who's found out lies low, and still counts as company" {
  words = [word(2, :bertie, 1)]
  expect allowed(after_keys("12", words)) == [] and allowed(after_keys("123", words)) == []
  played = after_keys("123456123456", words)
  expect confessions(played) == [:bad_match] and played.words_left() == 1
  expect company(played, 4, :gallery) == [:bertie, :ezra]
  expect played.steps.has(plots.Step { turn: 3, room: :gallery, plot: :swapping })
  expect company(played, 4, :terrace) == [:farida]
  expect progress(played) == [5, 1, 3, 3]
}

test "a hunter who's found out doesn't woo the heir even when they meet by chance" {
  words = [word(2, :bertie, 1), word(7, :cosmo, 3)]
  played = after_keys("121564341524", words)
  expect confessions(played) == [:bad_match, :snooping]
  met = List.filled_by(10, turn => turn + 3).filter(page => {
    scene = played.scenes[page - 1]
    room = scene.places.room_of(:hunter)
    room == scene.places.room_of(:heir) and room != scene.watched
  })

  expect met == [3, 5, 7, 10, 11]
  for pages in 7..=12 {
    expect allowed(after_keys("121564341524"[..pages], words)) == []
  }

  expect progress(played) == [6, 1, 1, 3] and stars(played.steps) == 4
  silent = after_keys("121564341524")
  expect progress(silent) == [6, 5, 2, 3] and stars(silent.steps) == 3
}

test "an offense keeps the chaperone in the room for one look, and changes nothing else" {
  words = [word(3, :ezra, 1), word(4, :augusta, 1)]
  expect watchable(after_keys("123", words)) == [:music_room]
  expect watchable(after_keys("1233", words)) == [:music_room]
  expect watchable(after_keys("12333", words)) == Room.all
  played = after_keys("123336123456", words)
  expect confessions(played) == [none, none] and progress(played) == [5, 5, 2, 3]
  silent = after_keys("123336123456")
  expect (played.scenes, played.steps, played.discoveries)
    == (silent.scenes, silent.steps, silent.discoveries)
}

test "a word can come too late, and the earlier steps' traces can still be found" {
  late = after_keys("233163361123", [word(9, :ezra, 1)])
  expect confessions(late) == [:swapping] and progress(late) == [4, 5, 3, 4]
  expect stars(late.steps) == 1
  found = traces.found(late)
  expect found[0].left_on is none
  expect (found[5].plot, found[5].room, found[5].found_on + 1) == (:swapping, :drawing_room, 11)
  early = after_keys("233163361123", [word(4, :ezra, 1)])
  expect confessions(early) == [:swapping] and progress(early) == [4, 5, 3, 2]
}

test "an offense on page 11 takes the last look" {
  words = [word(11, :ezra, 1)]
  expect watchable(after_keys("12345612345", words)) == [:gallery]
  expect progress(after_keys("123456123455", words)) == [5, 4, 3, 2]
}
