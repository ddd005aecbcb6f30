import ./replay { replay }
import ./tour

test "a fresh trace tells when it was left and who was there, and a cold one doesn't" {
  expect found(tour.after_turns(7)).map(it => (it.plot, it.room, it.left_on, it.suspects)) == [
    (:bad_match, :drawing_room, 0, [:bertie, :farida]),
    (:snooping, :gallery, 2, [:cosmo]),
    (:bad_match, :terrace, 3, [:bertie, :farida]),
    (:love_match, :library, none, []),
    (:love_match, :library, none, []),
    (:swapping, :library, 4, [:augusta, :cosmo, :dolly, :ezra]),
  ]
}

test "a trace goes cold on its third turn" {
  late = replay(Party(1), [:library, :library, :library, :drawing_room])
  expect found(late).first_where(it => it.plot == :bad_match) is some(Trace { left_on: none, .. })
}

test "the love note comes with the first trace of the sweethearts or the snoop" {
  expect love_note(found(tour.after_turns(4))) is none
  expect love_note(found(tour.after_turns(12)))?.number == 2
}
