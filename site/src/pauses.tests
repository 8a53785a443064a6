// Coming back from a pause. test/pauses/ has those that a page test can't bring about.
import test_tabs { BrowserTab, wait }
import ./helpers { ms_to_cue, open_large, play_until_cue, shows_red_ring, text_of }

with test_tabs

const ready = "Spring when you're ready."

fn shown(tab: BrowserTab) -> Text { text_of(tab, ".count, .verdict, .hint") }

test "after a pause just before the fastest rope's cue, the ropes wait there, and only once" {
  set_time_limit(5m)
  tab = play_until_cue(120, early: 36ms)
  tab.press("escape")
  tab.set_frame_rate(60)
  tab.press("space")
  wait(200ms)
  expect text_of(tab, ".hint") == ready
  tab.set_frame_rate(10)
  wait(9s)
  tab.resize(1280, 800)
  wait(1s)
  expect shown(tab) == "120 strokes | Full and true × 120 | {ready}"
  expect shows_red_ring(tab, 120)
  tab.press("space")
  wait(200ms)
  expect shown(tab) == "121 strokes | Full and true × 121"
  wait(200ms)
  expect shown(tab) == "121 strokes | Full and true × 121 | Caught by the rope!"
}

test "the tap that ends a pause isn't a spring before the cue, and is one after it" {
  set_time_limit(2m)
  tab = play_until_cue(1, early: 109ms)
  tab.press("escape")
  tab.press("space")
  wait(3s)
  expect shown(tab) == "1 stroke | Full and true | {ready}"
  tab.press("space")
  wait(1ms * (ms_to_cue(2) - ms_to_cue(1) + 10))
  expect text_of(tab, ".verdict") == "Full and true × 2"
  tab.press("escape")
  tab.press("space")
  wait(2s)
  expect shown(tab) == "3 strokes | Full and true × 3 | Caught by the rope!"
}

test "after a pause in the air, the ropes wait at the next cue" {
  set_time_limit(3m)
  tab = play_until_cue(60)
  tab.press("space")
  wait(50ms)
  tab.hide()
  tab.show()
  tab.press("space")
  wait(3s)
  expect shown(tab) == "61 strokes | Full and true × 61 | {ready}"
  tab.press("space")
  wait(300ms)
  expect shown(tab) == "62 strokes | Full and true × 62"
}

// The first rope passes at 378 ms.
fn hold_after_pause_in_first_jump(paused_at: Duration) -> BrowserTab {
  tab = open_large()
  tab.press("space")
  wait(paused_at)
  tab.press("escape")
  tab.key_down("space")
  tab
}

test "a held press that ends a pause in the air floats a jumper whose rope has yet to pass" {
  set_time_limit(2m)
  tab = hold_after_pause_in_first_jump(100ms)
  wait(1100ms)
  expect shown(tab) == "0 strokes | Let go to come down."
}

test "once the rope has passed, that press neither floats the jumper nor springs them again" {
  set_time_limit(2m)
  tab = hold_after_pause_in_first_jump(450ms)
  wait(300ms)
  expect shown(tab)
    == "1 stroke | Full and true | Aim at the next mark, and spring as the ring turns red."
  wait(3s)
  expect shown(tab) == "1 stroke | Full and true | {ready}"
}
