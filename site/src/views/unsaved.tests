import test_tabs { css, role }
import ../player { is_on_screen, open_party, open_phone, play, press_each }

with test_tabs

test "the warning lasts until it's dismissed or a save works, and comes back if one then fails" {
  tab = open_party()
  warning = "Your changes couldn't be saved on this device."
  tab.set_storage_full(true)
  play(tab, "1")
  expect tab.texts(role(:alert)) == ["{warning} Dismiss"]
  if each(false, true) {
    tab.click("Dismiss")
    play(tab, "2")
    expect not tab.is_visible(warning)
  }

  tab.set_storage_full(false)
  play(tab, "3")
  expect not tab.is_visible(warning)
  tab.set_storage_full(true)
  play(tab, "4")
  expect tab.is_visible(warning)
}

test "the warning that the evening can't be saved leaves the narrator's buttons clear" {
  set_time_limit(120s)
  tab = open_phone(360, 560)
  tab.set_dark_mode(each(false, true))
  tab.set_storage_full(true)
  play(tab, "1")
  press_each(tab, "n2")
  expect tab.is_visible("Your changes couldn't be saved on this device.")
  warning = tab.bounding_box(css(".unsaved"))
  for label in ["Have a word", "Turn the page"] {
    expect is_on_screen(tab, label, 360, 560) and not tab.bounding_box(label).overlaps(warning)
  }

  tab.tap("Have a word")
  tab.tap("Never mind")
  tab.tap("Turn the page")
  expect tab.texts(css(".time")) == ["8:40"]
  tab.tap("Dismiss")
  expect not tab.is_visible("Your changes couldn't be saved on this device.")
}
