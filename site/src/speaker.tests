import test_tabs { wait }
import ./helpers { open_game, text_of }

with test_tabs

test "the sound stays off through a jump and a reload" {
  set_time_limit(2m)
  tab = open_game()
  expect tab.attribute("Sound", "aria-pressed") == "true"
  tab.click("Sound")
  tab.press("space")
  wait(800ms)
  expect text_of(tab, ".count") == "1 stroke"
  tab.reload()
  tab.click("Step in")
  expect tab.attribute("Sound", "aria-pressed") == "false"
}
