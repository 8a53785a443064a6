// What the page tests share.
import json
import math { tau }
import test_tabs {
  BoundingBox, BrowserTab, TestColor, TestFile, becomes_true, css, open_blank_tab, wait,
}
import ./album/painting { Painting }
import ./area { Area }
import ./land/landscape { Landscape, Seed }
import ./point { Point, spread }
import ./rules/game { Stroke }
import ./rules/tempo { beat_ms }
import ./scene/camera
import ./session { Session }

pub const window = Point(800.0, 600.0)
pub const large_window = Point(1280.0, 800.0)
pub const vermilion = TestColor { r: 199, g: 56, b: 42, a: 255 }

// Opens a landscape, with the ropes waiting for the first press.
pub fn open_game(landscape: Int = 2, width: Int = 800, height: Int = 600) -> BrowserTab {
  tab = open_blank_tab()
  tab.resize(width, height)
  tab.set_frame_rate(12)
  tab.visit("/?landscape={landscape}")
  tab.click("Step in")
  wait(400ms)
  tab
}

pub fn open_large() -> BrowserTab { open_game(landscape: 7, width: 1280, height: 800) }

pub fn stage() -> Text { css(".stage") }

// Where a landscape's first mark is, in a window of this size.
pub fn first_mark(landscape: Seed = 2, screen: Point = window) -> Point {
  fresh = Session(landscape)
  camera.following(fresh, screen).project(Point.from_spot(fresh.run.mark))
}

pub fn text_of(tab: BrowserTab, selector: Str) -> Text { tab.texts(css(selector)).join(" | ") }

pub fn painting_keys(tab: BrowserTab) -> List<Text> {
  tab.stored_keys(:local).filter(key => key.starts_with("painting/"))
}

// What a tap of Space on each cue paints.
pub fn well_jumped(seed: Seed, count: Size) -> Painting {
  land = Landscape(seed)
  route = land.route()
  strokes = List.filled_by(count, beat => Stroke {
    spot: route.stop(beat),
    clearance: 830,
    is_on_mark: true,
  })

  Painting(land, strokes)
}

// Stores paintings as the page does. Their ids count up from 1, as their days in January do.
pub fn open_album(paintings: [Painting], width: Int = 1280) -> BrowserTab {
  tab = open_blank_tab()
  tab.resize(width, 800)
  tab.set_frame_rate(12)
  for i, made in paintings {
    date = "2027-01-{(i + 1).zero_pad(2)}T12:00:00Z"
    record = json.fill(`{"code": ?, "kept_at": ?, "is_from_friend": false}`, made.code(), date)
    tab.store(:local, "painting/{i + 1}", record)
  }

  tab.visit("/#album")
  tab
}

pub fn link_to(made: Painting) -> Text { "/#painting={made.code()}" }

// Presses "Copy link", and returns what follows the link's host.
pub fn copy_link(tab: BrowserTab) -> Text {
  tab.click("Copy link")
  link = tab.copied() else panic("nothing was copied")
  expect link.starts_with("http")
  "/#{link.cut_text("/#").1 else panic("the link has no fragment")}"
}

// Chromium makes a PNG in real time, while the page's clock races ahead. So the five seconds that
// it may take are checked in test/album/save.test.js.
pub const time_to_save = 1m

pub fn save_picture(tab: BrowserTab) -> TestFile {
  before = tab.downloads().size
  tab.click("Save picture")
  expect becomes_true(time_to_save, () => tab.downloads().size == before + 1)
  tab.downloads()[before]
}

// The time from the first press. A cue comes 730 ticks into its beat, which has a thousand.
pub fn ms_to_cue(beat: Int) -> Int {
  List.filled_by(beat, it => 270 * beat_ms(it) + 730 * beat_ms(it + 1)).sum() / 1000
}

// Taps on each cue, and waits until `early` before the next.
pub fn jump_well(tab: BrowserTab, jumps: Int, early: Duration = 0ms) {
  for beat in 0..jumps {
    tab.press("space")
    until_cue = 1ms * (ms_to_cue(beat + 1) - ms_to_cue(beat))
    wait(if beat + 1 < jumps { until_cue } else { until_cue - early })
  }
}

// Makes this many strokes on landscape 7, and stops `early` before the next cue.
pub fn play_until_cue(strokes: Int, early: Duration = 0ms) -> BrowserTab {
  tab = open_game(landscape: 7, width: 240, height: 160)  // A small window is quicker to draw.
  tab.set_frame_rate(10)
  jump_well(tab, strokes, early: early)
  tab
}

// After one tap, the trip comes at 1,738 ms, and the painting hangs at 5,338 ms. The rest of this
// leaves room for a few slow frames.
const time_to_hang_one_mountain = 5600ms

// Taps once, and waits for the ending.
pub fn paint_one_mountain(tab: BrowserTab) {
  tab.press("space")
  wait(time_to_hang_one_mountain)
}

// This looks at the ring's front half, on landscape 7 at 1280 by 800, once the camera has settled.
pub fn shows_red_ring(tab: BrowserTab, strokes: Int) -> Bool {
  var model = Session(7)
  while model.run.strokes.size < strokes {
    model.demonstrate()
    model.advance(10.0)
  }

  eye = camera.following(model, large_window)
  spread(8).all(share => {
    pixel = eye.project(Point.from_spot(model.run.spot) + Point.at_angle(share * tau / 2.0) * 30.0)
    tab.color_at(stage(), pixel.x, pixel.y) == vermilion
  })
}

// The painting that's on the wall, or the replay that's over it, with the paper's `frame` in it.
pub type Hung { tab: BrowserTab, frame: Area, scale: F64 }

fn top_canvas() -> Text { css(".picture canvas:last-child") }

pub fn Hung.new(tab: BrowserTab, frame: Area) -> Hung {
  Hung { scale: tab.bounding_box(top_canvas()).width / frame.size().x, tab, frame }
}

pub fn Hung.color_on(self, place: Point) -> TestColor {
  pixel = (place - @frame.from) * @scale
  @tab.color_at(top_canvas(), pixel.x, pixel.y)
}

pub fn is_inside(box: BoundingBox, outer: BoundingBox, slack: F64 = 0.0) -> Bool {
  outer.x <= box.x
    and box.x + box.width <= outer.x + outer.width + slack
    and outer.y <= box.y
    and box.y + box.height <= outer.y + outer.height + slack
}

pub fn window_box(width: Int, height: Int) -> BoundingBox {
  BoundingBox { x: 0.0, y: 0.0, width: F64(width), height: F64(height) }
}

// In a window of this size, a finished painting has its room, and nothing has to be scrolled to,
// except for some lines of the label.
pub fn expect_all_in_view(tab: BrowserTab, width: Int, height: Int) {
  (screen, hung) = (window_box(width, height), tab.bounding_box(css("#painting")))
  expect is_inside(hung, screen) and (hung.width >= 240.0 or hung.height >= 150.0)
  boxes = tab.bounding_boxes(css(".label, footer button"))
  expect boxes.size >= 7
  for i, box in boxes {
    expect is_inside(box, screen) and box.height >= 24.0
    expect not box.overlaps(hung) and not boxes[..i].any(other => other.overlaps(box))
  }
}
