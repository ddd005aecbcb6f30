// The page as a whole. Each of its parts has its own tests beside it.
import test_tabs { css }
import ./player { after_looks, at_midnight }

with test_tabs

test "the game and its ending fit a phone" {
  set_time_limit(120s)
  tab = if each(false, true) { at_midnight() } else { after_looks("1234561") }
  tab.resize(360, 740)
  expect not tab.overflows_horizontally(css("html"))
}

test "clicking at random breaks nothing" {
  set_time_limit(120s)
  after_looks(each("1", "12345612345")).run_random_steps(60)
}
