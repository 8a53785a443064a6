// When the ending's buttons appear, and which presses work them. After one tap, the trip comes at
// 1,738 ms, and the painting hangs at 5,338 ms.
import test_tabs { BrowserTab, becomes_true, css, open_tab, wait }
import ./helpers { link_to, open_game, open_large, paint_one_mountain, text_of, well_jumped }
import ./point { Point }

with test_tabs

const all_buttons =
  "Jump again | New landscape | Save picture | Copy link | Watch it painted | Album"

fn buttons(tab: BrowserTab) -> Text { text_of(tab, "footer button") }

test "tapping Space through the ending keeps the painting" {
  set_time_limit(2m)
  tab = open_large()
  tab.press("space")
  wait(1500ms)
  for _ in 0..20 {
    wait(500ms)
    tab.press("space")
  }

  wait(1490ms)
  expect text_of(tab, ".contents") == "1 mountain" and buttons(tab) == ""
  wait(100ms)
  expect buttons(tab) == all_buttons
  tab.press("space")
  expect text_of(tab, ".count") == "0 strokes"
}

type Control = space | mouse | finger

// The mouse and the finger press whatever is at this place in the window.
fn Control.hold(self, tab: BrowserTab, place: Point) {
  match self {
    :space => tab.key_down("space")
    :mouse => {
      tab.point_at(css("main"), place.x, place.y)
      tab.pointer_down()
    }
    :finger => tab.finger_down(css("main"), place.x, place.y)
  }
}

fn Control.let_go(self, tab: BrowserTab) {
  match self {
    :space => tab.key_up("space")
    :mouse => tab.pointer_up()
    :finger => tab.finger_up()
  }
}

fn Control.tap(self, tab: BrowserTab, place: Point) {
  @hold(tab, place)
  @let_go(tab)
}

// Plays one run on a phone to find where `target` will be, and another until just after its trip.
fn trip_before(target: Str) -> (BrowserTab, Point) {
  tab = open_game(landscape: 7, width: 390, height: 800)
  paint_one_mountain(tab)
  box = tab.bounding_box(target)
  tab.click("Jump again")
  tab.press("space")
  wait(1800ms)
  (tab, Point(box.x + box.width / 2.0, box.y + box.height / 2.0))
}

test "the buttons wait for a lull, whatever is tapped, wherever and however slowly" {
  set_time_limit(5m)
  (control, target, gap) = each(
    (Control.space, "Jump again", 1450),
    (Control.finger, "Jump again", 500),
    (Control.finger, "Album", 500),
    (Control.finger, css("#painting"), 1450),
    (Control.mouse, "New landscape", 1450),
    (Control.mouse, css("#painting"), 500),
    (Control.mouse, "Zoom in", 1450),
  )

  (tab, place) = trip_before(target)
  for since_trip in gap..=10_000 by gap {
    wait(1ms * gap)
    expect text_of(tab, ".contents") == (if since_trip > 3600 { "1 mountain" } else { "" })
    expect buttons(tab) == ""
    control.tap(tab, place)
  }

  wait(1490ms)
  expect text_of(tab, ".contents") == "1 mountain" and buttons(tab) == ""
  wait(100ms)
  expect buttons(tab) == all_buttons

  // Now they stay, and work.
  control.tap(tab, place)
  wait(200ms)
  if target is "Jump again" | "New landscape" {
    expect text_of(tab, ".count") == "0 strokes"
  } else if target == "Album" {
    expect tab.is_visible("Your album")
  } else {
    expect buttons(tab) == all_buttons
  }
}

test "a press that began before the buttons appeared works none of them, and the next one does" {
  set_time_limit(5m)
  (control, target) = each(
    (Control.space, "Jump again"),
    (Control.mouse, "Jump again"),
    (Control.finger, "Jump again"),
    (Control.finger, "New landscape"),
    (Control.finger, "Save picture"),
    (Control.finger, "Copy link"),
    (Control.finger, "Watch it painted"),
    (Control.finger, "Album"),
  )

  // The lull is over before this press begins, so the buttons come with the painting.
  (tab, place) = trip_before(target)
  wait(3450ms)
  expect buttons(tab) == ""
  control.hold(tab, place)
  wait(250ms)
  expect buttons(tab) == all_buttons
  control.let_go(tab)
  wait(1s)
  expect buttons(tab) == all_buttons and tab.downloads().is_empty() and tab.copied() is none

  control.tap(tab, place)
  match target {
    "Save picture" => expect becomes_true(helpers.time_to_save, () => tab.downloads().size == 1)
    "Copy link" => expect tab.copied() is not none
    "Watch it painted" => expect tab.is_visible("Stop")
    "Album" => expect tab.is_visible("Your album")
    else => expect text_of(tab, ".count") == "0 strokes"
  }
}

test "a link's own button takes a finger that was pressed in a run, and held through Back" {
  set_time_limit(2m)
  tab = open_tab(link_to(well_jumped(7, 1)))
  tab.set_frame_rate(12)
  box = tab.bounding_box("Jump this landscape")
  tab.click("Jump this landscape")
  wait(400ms)
  Control.finger.hold(tab, Point(box.x + 20.0, box.y + 10.0))
  tab.back()
  Control.finger.let_go(tab)
  expect text_of(tab, ".count") == "0 strokes"
}

test "Enter works a button, though the last press was one that's left over" {
  set_time_limit(2m)
  (tab, place) = trip_before("Jump again")
  Control.finger.tap(tab, place)
  wait(3700ms)
  tab.press("enter")
  expect text_of(tab, ".count") == "0 strokes"
}

test "if nothing is pressed, the buttons come with the painting, and work one after another" {
  set_time_limit(2m)
  tab = open_large()
  tab.press("space")
  wait(5300ms)
  expect text_of(tab, ".contents") == "" and buttons(tab) == ""
  expect becomes_true(200ms, () => tab.is_visible("1 mountain"))
  expect buttons(tab) == all_buttons
  tab.click("Save picture")
  wait(500ms)
  tab.click("Jump again")
  expect text_of(tab, ".count") == "0 strokes" and tab.downloads().size == 1
}
