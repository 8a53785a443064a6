// Coming back from a pause.
import test_tabs { BrowserTab, wait }
import ./helpers { ms_to_cue, play_until_cue, shows_red_ring, text_of }

with test_tabs

const ready = "Spring when you're ready."

fn shown(tab: BrowserTab) -> Text { text_of(tab, ".count, .verdict, .hint") }

test "after a pause just before the fastest rope's cue, the ropes wait there, and only once" {
  set_time_limit(5m)
  tab = play_until_cue(120, early: 36ms)
  tab.press("escape")
  tab.set_frame_rate(60)
  tab.press("space")
  wait(200ms)
  expect text_of(tab, ".hint") == ready
  tab.set_frame_rate(10)
  wait(9s)
  tab.resize(1280, 800)
  wait(1s)
  expect shown(tab) == "120 strokes | Full and true × 120 | {ready}"
  expect shows_red_ring(tab, 120)
  tab.press("space")
  wait(200ms)
  expect shown(tab) == "121 strokes | Full and true × 121"
  wait(200ms)
  expect shown(tab) == "121 strokes | Full and true × 121 | Caught by the rope!"
}

test "the tap that ends a pause isn't a spring before the cue, and is one after it" {
  set_time_limit(2m)
  tab = play_until_cue(1, early: 109ms)
  tab.press("escape")
  tab.press("space")
  wait(3s)
  expect shown(tab) == "1 stroke | Full and true | {ready}"
  tab.press("space")
  wait(1ms * (ms_to_cue(2) - ms_to_cue(1) + 10))
  expect text_of(tab, ".verdict") == "Full and true × 2"
  tab.press("escape")
  tab.press("space")
  wait(2s)
  expect shown(tab) == "3 strokes | Full and true × 3 | Caught by the rope!"
}

test "after a pause in the air, the ropes wait at the next cue" {
  set_time_limit(3m)
  tab = play_until_cue(60)
  tab.press("space")
  wait(50ms)
  tab.hide()
  tab.show()
  tab.press("space")
  wait(3s)
  expect shown(tab) == "61 strokes | Full and true × 61 | {ready}"
  tab.press("space")
  wait(300ms)
  expect shown(tab) == "62 strokes | Full and true × 62"
}
