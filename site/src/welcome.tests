import test_tabs { css, open_tab, wait }
import ./helpers { is_inside, stage, text_of, window_box }

with test_tabs

test "the demonstration can't be interfered with, and leaves no strokes behind" {
  set_time_limit(2m)
  tab = open_tab("/?landscape=77")
  tab.set_frame_rate(10)
  tab.click(stage())
  tab.press("escape")
  wait(1500ms)
  tab.press("space")
  expect tab.address() == "/?landscape=77"
  expect text_of(tab, ".count") == "0 strokes" and text_of(tab, ".hint").starts_with("Aim at")
}

test "an address with no such landscape gets another" {
  set_time_limit(2m)
  tab = open_tab(each("/", "/?landscape=0", "/?landscape=100000", "/?landscape=pine"))
  tab.click("Step in")
  expect tab.address().strip_prefix("/?landscape=")?.to_int() is some(1..=99_999)
}

test "the title fits a phone, either way up" {
  set_time_limit(2m)
  (width, height) = each((360, 640), (740, 360))
  tab = open_tab("/")
  tab.resize(width, height)
  for box in tab.bounding_boxes(css(".welcome > *, .stage")) {
    expect is_inside(box, window_box(width, height))
  }
}

test "a double click on Step in leaves the ropes waiting" {
  set_time_limit(2m)
  tab = open_tab("/")
  tab.set_frame_rate(10)
  wait(500ms)
  tab.double_click("Step in")
  wait(200ms)
  expect text_of(tab, ".hint").starts_with("Aim at the dashed")
}
