// Going Back during a run, and what the address names.
import test_tabs { BrowserTab, open_blank_tab, wait }
import ./helpers { open_game, text_of }
import ./land/landscape { Landscape, Seed }

with test_tabs

fn named_title(tab: BrowserTab) -> Text? {
  Landscape(try Seed.of(try tab.address().strip_prefix("/?landscape=")?.to_int())).title
}

fn expect_back_to_pause(tab: BrowserTab) {
  address = tab.address()
  tab.press("space")
  tab.back()
  wait(3s)
  expect text_of(tab, ".hint") == "Paused. Press to carry on." and tab.address() == address

  for _ in 0..2 {
    tab.press("space")
    wait(2s)
  }

  wait(4s)
  expect text_of(tab, ".contents") == "2 mountains" and named_title(tab) == text_of(tab, "h2")
}

test "Back pauses a run that began after the album was closed on an ending" {
  set_time_limit(2m)
  tab = open_game(landscape: 7)
  tab.press("space")
  wait(5600ms)
  for target in ["Album", "Close", each("New landscape", "Jump again")] { tab.click(target) }
  expect_back_to_pause(tab)
}

test "Back pauses a run that began after the album was closed on the title" {
  set_time_limit(2m)
  tab = open_blank_tab()
  tab.set_frame_rate(12)
  tab.visit("/")
  for target in ["Album", "Close", "Step in"] { tab.click(target) }
  expect_back_to_pause(tab)
}
