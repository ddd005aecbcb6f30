import ./tour { word }

// This is a save from before there were words, made just after two looks.
const old_save = `{"number":1,"watches":["library","drawing_room"],"phase":"watching","suspicions":{"by_guest":["undecided","undecided","undecided","undecided","undecided","undecided"]}}`

fn on_page_two() -> Session { read_save(old_save) else panic("it can't be read") }

fn with_word(session: Session, guest: Guest, trace_number: Int) -> Session {
  var next = session
  _ = next.have_word(session, guest, trace_number)
  next
}

test "an old save has both its words, and a word that's had is saved" {
  expect on_page_two().evening().words_left() == 2
  saved = json.encode(with_word(on_page_two(), :bertie, 1))
  expect read_save(saved)?.words == some([word(2, :bertie, 1)])
}

test "no word is had once the page is turned, or if anything was played since it was begun" {
  var turned = on_page_two()
  turned.turn_page()
  expect with_word(turned, :bertie, 1) == turned

  // Bertie is in the music room too.
  turned.watch(:music_room)
  expect with_word(turned, :bertie, 1).words.size == 1
  was_had = turned.have_word(on_page_two(), :bertie, 1)
  expect not was_had and turned.words == []
}

test "a look at another room is refused while an apology is owed" {
  var session = on_page_two()
  session.turn_page()
  session.watch(:music_room)
  session = with_word(session, :ezra, 1)
  session.turn_page()
  session.watch(:library)
  expect session.phase == :choosing and session.watches.size == 3
  session.watch(:music_room)
  expect session.phase == :watching and session.watches.size == 4
}

fn can_read(keys: Str, words: [Word]) -> Bool {
  watches = json.encode(tour.rooms(keys))
  save = `{"number":1,"watches":` + watches + `,"words":` + json.encode(words.map(it => it)) + `}`
  read_save(save) is not none
}

test "a save can't be read if the rules don't allow its words or its looks" {
  expect can_read("1233", [word(3, :ezra, 1), word(4, :augusta, 1)])
  expect not can_read("1231", [word(3, :ezra, 1)])
  expect not can_read("12", [word(2, :cosmo, 1)])
  expect not can_read("12", [word(3, :bertie, 1)])
  expect not can_read("123", [word(3, :farida, 1)])
  expect not can_read("123", [word(3, :ezra, 1), word(3, :bertie, 1)])
  expect not can_read("1233", [word(4, :augusta, 1), word(3, :ezra, 1)])
  for number in [Int.min_value(), 0, 2, Int.max_value()] {
    expect not can_read("12", [word(2, :bertie, number)])
  }
}
