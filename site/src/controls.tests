// The mouse, fingers and keys. In these tests the first rope passes at 378 ms, a tap lands at 604
// ms, the next cue is at 1,371 ms and the second rope passes at 1,738 ms.
import test_tabs { BrowserTab, wait }
import ./helpers { first_mark, jump_well, open_game, open_large, stage, text_of }

with test_tabs

test "a click on the mark lands a full stroke there" {
  set_time_limit(2m)
  tab = open_game()
  wait(2s)
  expect text_of(tab, ".count") == "0 strokes"
    and text_of(tab, ".hint").starts_with("Aim at the dashed")
  tab.point_at(stage(), first_mark().x, first_mark().y)
  tab.pointer_down()
  tab.pointer_up()
  wait(800ms)
  expect text_of(tab, ".count, .verdict") == "1 stroke | Full and true"
}

test "the jumper floats while the button is held, and can be steered off the mark" {
  set_time_limit(2m)
  tab = open_game()
  tab.point_at(stage(), first_mark().x, first_mark().y)
  tab.pointer_down()
  wait(900ms)
  tab.point_at(stage(), first_mark().x + 200.0, first_mark().y)
  wait(200ms)
  expect text_of(tab, ".count, .hint") == "0 strokes | Let go to come down."
  tab.pointer_up()
  wait(300ms)
  expect text_of(tab, ".count, .verdict") == "1 stroke | Full, but off the mark"
}

test "Space aims by itself, and its timing decides the stroke" {
  set_time_limit(2m)
  (delay, said) =
    each((1371ms, "Full and true × 2"), (1560ms, "A little thin"), (1700ms, "Dry and ragged"))
  tab = open_game()
  tab.point_at(stage(), 20.0, 300.0)
  tab.press("space")
  wait(delay)
  tab.press("space")
  wait(800ms)
  expect text_of(tab, ".count, .verdict") == "2 strokes | {said}"
}

test "a right click isn't a spring" {
  set_time_limit(2m)
  tab = open_game()
  tab.right_click(stage())
  wait(800ms)
  expect text_of(tab, ".count") == "0 strokes"
}

test "lifting an earlier finger doesn't end the jump" {
  set_time_limit(2m)
  tab = open_game()
  tab.finger_down(stage(), 100.0, 300.0)
  tab.finger_down(stage(), first_mark().x, first_mark().y, finger: 2)
  tab.finger_up()
  wait(900ms)
  expect text_of(tab, ".count") == "0 strokes"
  tab.finger_up(finger: 2)
  wait(400ms)
  expect text_of(tab, ".count, .verdict") == "1 stroke | Full and true"
}

test "a resting thumb doesn't drag the jumper off a mark that the other one tapped" {
  set_time_limit(2m)
  tab = open_game()
  tab.finger_down(stage(), 100.0, 300.0)
  tab.finger_down(stage(), first_mark().x, first_mark().y, finger: 2)
  tab.finger_up(finger: 2)
  tab.finger_move(stage(), 120.0, 300.0)
  wait(800ms)
  expect text_of(tab, ".count, .verdict") == "1 stroke | Full and true"
}

test "a finger steers just if it made the latest press" {
  set_time_limit(3m)
  (latest, moved) = (each("finger 1", "finger 2", "space"), each(1, 2))
  tab = open_game()
  for finger in if latest == "finger 1" { [2, 1] } else { [1, 2] } {
    tab.finger_down(stage(), first_mark().x + 20.0 * F64(finger), first_mark().y, finger: finger)
  }

  if latest == "space" { tab.key_down("space") }
  tab.finger_move(stage(), 100.0, 300.0, finger: moved)
  wait(1900ms)
  expect text_of(tab, ".verdict")
    == (if latest == "finger {moved}" { "Full, but off the mark" } else { "Full and true" })
}

// In a large window, this is far from landscape 7's first marks.
const corner = Point(100.0, 700.0)

fn click_at(tab: BrowserTab, place: Point) {
  tab.point_at(stage(), place.x, place.y)
  tab.pointer_down()
  tab.pointer_up()
}

test "a late tap that's far from the mark is thin or dry, and off the mark" {
  set_time_limit(2m)
  (delay, said) = each((189ms, "Thin, and off the mark"), (329ms, "Dry, and off the mark"))
  tab = open_large()
  jump_well(tab, 1)
  wait(delay)
  tab.finger_down(stage(), corner.x, corner.y)
  tab.finger_up()
  wait(800ms)
  expect text_of(tab, ".count, .verdict") == "2 strokes | {said}"
}

test "a nudge of the mouse doesn't take the aim from Space, but a click does" {
  set_time_limit(2m)
  tab = open_large()
  tab.point_at(stage(), corner.x, corner.y)
  tab.press("space")
  wait(100ms)
  tab.point_at(stage(), corner.x + 1.0, corner.y)
  wait(1271ms)
  expect text_of(tab, ".count, .verdict") == "1 stroke | Full and true"
  click_at(tab, corner)
  wait(800ms)
  expect text_of(tab, ".count, .verdict") == "2 strokes | Full, but off the mark"
}

test "the mouse steers just if the latest press wasn't Space" {
  set_time_limit(3m)
  earlier = each("space", "click")
  latest = each("space", "held space", "click", "finger")
  tab = open_game()
  for press in [earlier, latest] {
    match press {
      "space" => tab.press("space")
      "held space" => tab.key_down("space")
      "click" => click_at(tab, first_mark())
      else => tab.finger_down(stage(), first_mark().x, first_mark().y)
    }

    wait(50ms)
  }

  tab.right_click(stage())
  for step in 0..9 {
    tab.point_at(stage(), 100.0, 300.0 + 20.0 * F64(step))
    wait(200ms)
  }

  expect text_of(tab, ".verdict")
    == (if latest.ends_with("space") { "Full and true" } else { "Full, but off the mark" })
}

test "Space keeps the aim through a landing, for a jump that it has already asked for" {
  set_time_limit(2m)
  tab = open_game()
  tab.press("space")
  wait(550ms)
  tab.key_down("space")
  wait(200ms)
  tab.point_at(stage(), 400.0, 20.0)
  wait(1000ms)
  tab.key_up("space")
  wait(400ms)
  expect text_of(tab, ".count, .verdict") == "2 strokes | Dry and ragged"
}

test "an interrupted jump waits, and then carries on" {
  set_time_limit(2m)
  interruption = each("escape", "another tab", "a call")
  tab = open_game()
  tab.finger_down(stage(), first_mark().x, first_mark().y)
  wait(200ms)
  match interruption {
    "escape" => tab.press("escape")
    "a call" => tab.cancel_touch()
    else => {
      tab.hide()
      tab.show()
    }
  }

  wait(2s)
  expect text_of(tab, ".count, .hint") == "0 strokes | Paused. Press to carry on."
  tab.press("space")
  wait(700ms)
  expect text_of(tab, ".count") == "1 stroke"
}

test "touching a corner to end a pause doesn't drag the jumper there" {
  set_time_limit(2m)
  tab = open_large()
  tab.press("space")
  wait(100ms)
  tab.press("escape")
  tab.finger_down(stage(), corner.x, corner.y)
  tab.finger_up()
  wait(700ms)
  expect text_of(tab, ".count, .verdict") == "1 stroke | Full and true"
}

test "nor does clicking a corner to end a pause" {
  set_time_limit(2m)
  tab = open_large()
  click_at(tab, first_mark(landscape: 7, screen: helpers.large_window))
  wait(100ms)
  tab.press("escape")
  click_at(tab, corner)
  wait(700ms)
  expect text_of(tab, ".count, .verdict") == "1 stroke | Full and true"
}

test "a paused jump that was aimed wide stays wide, even if Space ends the pause" {
  set_time_limit(2m)
  tab = open_game()
  click_at(tab, first_mark() + Point(200.0, 0.0))
  wait(100ms)
  tab.press("escape")
  tab.press("space")
  wait(1271ms)
  expect text_of(tab, ".count, .verdict") == "1 stroke | Full, but off the mark"
  tab.press("space")
  wait(700ms)
  expect text_of(tab, ".count, .verdict") == "2 strokes | Full and true"
}

test "a key that's still held doesn't end a pause by repeating" {
  set_time_limit(2m)
  tab = open_game()
  tab.key_down("space")
  tab.press("escape")
  tab.key_repeat("space")
  expect text_of(tab, ".hint") == "Paused. Press to carry on."
}
