// A page that draws a frame 3 ms before a cue, and the next one 100 ms later. Every `wait` ends
// with a frame, so presses in such a gap are left to session.tests and test/stalls/.
import test_tabs { BrowserTab, wait }
import ./helpers { play_until_cue, shows_red_ring, text_of }

with test_tabs

fn stall_before_cue(strokes: Int) -> BrowserTab {
  tab = play_until_cue(strokes, early: 3ms)
  tab.resize(1280, 800)
  expect text_of(tab, ".count, .hint") == "{strokes} strokes"
  tab.set_frame_rate(1)  // This keeps the regular frames out of the gap.
  wait(100ms)
  tab.set_frame_rate(10)
  tab
}

test "a stall that would hide the whole cue pauses there, and a tap is then the spring" {
  set_time_limit(5m)
  tab = stall_before_cue(100)
  expect text_of(tab, ".hint") == "Paused. Press to carry on."
  wait(1s)
  expect shows_red_ring(tab, 100)
  tab.press("space")
  wait(200ms)
  expect text_of(tab, ".count, .verdict, .hint") == "101 strokes | Full and true × 101"
}

test "the same stall doesn't pause a slow rope, whose red ring is shown in time" {
  set_time_limit(2m)
  tab = stall_before_cue(10)
  expect text_of(tab, ".hint") == ""
  wait(300ms)
  expect text_of(tab, ".hint") == "Caught by the rope!"
}
