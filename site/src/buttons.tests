// When the ending's buttons appear, and which presses work them. After one tap, the trip comes at
// 1,738 ms, and the painting hangs at 5,338 ms.
import test_tabs { BrowserTab, css, wait }
import ./helpers { open_game, text_of }

with test_tabs

const all_three = "Jump again | New landscape | Save picture"

fn buttons(tab: BrowserTab) -> Text { text_of(tab, "footer button") }

test "tapping Space through the ending keeps the painting" {
  set_time_limit(2m)
  tab = open_game(landscape: 7, width: 1280, height: 800)
  tab.press("space")
  wait(1500ms)
  for _ in 0..20 {
    wait(500ms)
    tab.press("space")
  }

  wait(1490ms)
  expect text_of(tab, ".contents") == "1 mountain" and buttons(tab) == ""
  wait(100ms)
  expect buttons(tab) == all_three
  tab.press("space")
  expect text_of(tab, ".count") == "0 strokes"
}
