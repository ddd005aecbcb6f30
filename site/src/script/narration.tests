import test_tabs { css }
import ../onlooker
import ../player { open_party }
import ../rules/evening { Evening }

fn steps_on_two_turns_running(played: Evening) -> Bool {
  played.events.any(step => {
    played.events.any(next => next.plot == step.plot and next.turn == step.turn + 1)
  })
}

fn steps_after_owning_up(played: Evening) -> Bool {
  played.exchanges.any(exchange => {
    played.events.any(step => exchange.confession == step.plot and step.turn > exchange.word.turn)
  })
}

// "Lying low" sounds like a rest, and only one of its two kinds is.
test "whatever tells of lying low says whether the plot can go on, as it's seen in play"
    with test_tabs {
  evenings = List.filled_by(onlooker.sample_count, index => onlooker.sample_evening(index))
  tab = open_party()
  tab.click("How to play")
  lessons = List.filled_by(turn_count, turn => lesson(Party(1), Turn(turn)))
  passages = (lessons + tab.texts(css("dialog p"))).filter(passage => passage.contains(" low"))
  expect passages.size == 3
  for passage in passages {
    goes_on = if passage.contains("found out") {
      evenings.any(steps_after_owning_up)
    } else {
      evenings.any(steps_on_two_turns_running)
    }

    expect passage.contains(if goes_on { "still takes another" } else { "takes no more steps" })
  }
}
