import test_tabs { BrowserTab, css, open_blank_tab, open_tab, wait }
import ./helpers { vermilion, is_inside, stage, text_of, window_box }
import ./point { Point }

with test_tabs

test "the demonstration can't be interfered with, and leaves no strokes behind" {
  set_time_limit(2m)
  tab = open_tab("/?landscape=77")
  tab.set_frame_rate(10)
  tab.click(stage())
  tab.press("escape")
  wait(1500ms)
  tab.press("space")
  expect tab.address() == "/?landscape=77"
  expect text_of(tab, ".count") == "0 strokes" and text_of(tab, ".hint").starts_with("Aim at")
}

test "an address with no such landscape gets another" {
  set_time_limit(2m)
  tab = open_tab(each("/", "/?landscape=0", "/?landscape=100000", "/?landscape=pine"))
  tab.click("Step in")
  expect tab.address().strip_prefix("/?landscape=")?.to_int() is some(1..=99_999)
}

test "the title fits a phone, either way up" {
  set_time_limit(2m)
  (width, height) = each((360, 640), (740, 360))
  tab = open_tab("/")
  tab.resize(width, height)
  for box in tab.bounding_boxes(css(".welcome > *, .stage")) {
    expect is_inside(box, window_box(width, height))
  }
}

test "a double click on Step in leaves the ropes waiting" {
  set_time_limit(2m)
  tab = open_tab("/")
  tab.set_frame_rate(10)
  wait(500ms)
  tab.double_click("Step in")
  wait(200ms)
  expect text_of(tab, ".hint").starts_with("Aim at the dashed")
}

// The places on a grid that are red. It's fine enough that some are on the jumper's tunic.
fn red_places(tab: BrowserTab) -> List<Point> {
  List
    .filled_by(40 * 20, i => Point(120.0, 300.0) + Point(F64(i % 40), F64(i / 40)) * 16.0)
    .filter(place => tab.color_at(stage(), place.x, place.y) == vermilion)
}

test "the title's jumper holds still just if reduced motion is asked for, and a run never does" {
  set_time_limit(3m)
  is_reduced = each(true, false)
  tab = open_blank_tab()
  tab.resize(1280, 800)
  tab.set_frame_rate(12)
  tab.set_reduced_motion(is_reduced)
  tab.visit("/?landscape=7")
  wait(3s)
  places = red_places(tab)
  expect places.size >= 3
  for _ in 0..3 {
    wait(1s)
    expect places.all(it => tab.color_at(stage(), it.x, it.y) == vermilion) == is_reduced
  }

  tab.click("Step in")
  tab.press("space")
  wait(800ms)
  expect text_of(tab, ".count, .verdict") == "1 stroke | Full and true"
}
