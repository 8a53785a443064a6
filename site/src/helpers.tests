// What the page tests share.
import json
import math { tau }
import test_tabs { BrowserTab, TestColor, becomes_true, css, open_blank_tab, wait }
import ./album/painting { Painting }
import ./ink/brush { Dab }
import ./land/landscape { Landscape, Seed }
import ./point { Point, spread }
import ./rules/game { Stroke }
import ./rules/tempo { beat_ms }
import ./scene/camera
import ./session { Session }

pub const window = Point(800.0, 600.0)

// Opens a landscape, with the ropes waiting for the first press.
pub fn open_game(landscape: Int = 2, width: Int = 800, height: Int = 600) -> BrowserTab {
  tab = open_blank_tab()
  tab.resize(width, height)
  tab.set_frame_rate(12)
  tab.visit("/?landscape={landscape}")
  tab.click("Step in")
  wait(400ms)
  tab
}

pub fn stage() -> Text { css(".stage") }

pub fn first_mark() -> Point {
  fresh = Session(2)
  camera.following(fresh, window).project(Point.from_spot(fresh.run.mark))
}

pub fn text_of(tab: BrowserTab, selector: Str) -> Text { tab.texts(css(selector)).join(" | ") }

pub fn painting_keys(tab: BrowserTab) -> List<Text> {
  tab.stored_keys(:local).filter(key => key.starts_with("painting/"))
}

// What a tap of Space on each cue paints.
pub fn well_jumped(seed: Seed, count: Size) -> Painting {
  land = Landscape(seed)
  route = land.route()
  strokes = List.filled_by(count, beat => Stroke {
    spot: route.stop(beat),
    clearance: 830,
    is_on_mark: true,
  })

  Painting(land, strokes)
}

// Stores paintings as the page does. Their ids count up from 1, as their days in January do.
pub fn open_album(paintings: [Painting], width: Int = 1280) -> BrowserTab {
  tab = open_blank_tab()
  tab.resize(width, 800)
  tab.set_frame_rate(12)
  for i, made in paintings {
    date = "2027-01-{(i + 1).zero_pad(2)}T12:00:00Z"
    record = json.fill(`{"code": ?, "kept_at": ?, "is_from_friend": false}`, made.code(), date)
    tab.store(:local, "painting/{i + 1}", record)
  }

  tab.visit("/#album")
  tab
}

pub fn link_to(made: Painting) -> Text { "/#painting={made.code()}" }

// Presses "Copy link", and returns what follows the link's host.
pub fn copy_link(tab: BrowserTab) -> Text {
  tab.click("Copy link")
  link = tab.copied() else panic("nothing was copied")
  expect link.starts_with("http")
  "/#{link.cut_text("/#").1 else panic("the link has no fragment")}"
}

// Chromium makes a PNG in real time, while the page's clock races ahead. So the five seconds that
// it may take are checked in test/album/save.test.js.
pub const time_to_save = 1m

pub fn save_picture(tab: BrowserTab) -> List<u8> {
  before = tab.downloads().size
  tab.click("Save picture")
  expect becomes_true(time_to_save, () => tab.downloads().size == before + 1)
  tab.downloads()[before].body
}

// The time from the first press. A cue comes 730 ticks into its beat, which has a thousand.
pub fn ms_to_cue(beat: Int) -> Int {
  List.filled_by(beat, it => 270 * beat_ms(it) + 730 * beat_ms(it + 1)).sum() / 1000
}

// Taps on each cue, and waits until `early` before the next.
pub fn jump_well(tab: BrowserTab, jumps: Int, early: Duration = 0ms) {
  for beat in 0..jumps {
    tab.press("space")
    until_cue = 1ms * (ms_to_cue(beat + 1) - ms_to_cue(beat))
    wait(if beat + 1 < jumps { until_cue } else { until_cue - early })
  }
}

// This looks at the ring's front half, on landscape 7 at 1280 by 800, once the camera has settled.
pub fn shows_red_ring(tab: BrowserTab, strokes: Int) -> Bool {
  var model = Session(7)
  while model.run.strokes.size < strokes {
    model.demonstrate()
    model.advance(10.0)
  }

  eye = camera.following(model, Point(1280.0, 800.0))
  spread(8).all(share => {
    pixel = eye.project(Point.from_spot(model.run.spot) + Point.at_angle(share * tau / 2.0) * 30.0)
    tab.color_at(stage(), pixel.x, pixel.y) == TestColor { r: 199, g: 56, b: 42, a: 255 }
  })
}

// How many times a shape's edge goes round a place.
pub fn winding(shape: [Point], place: Point) -> Int {
  var turns = 0
  for i, from in shape {
    to = shape[(i + 1) % shape.size]
    if (from.y <= place.y) == (to.y <= place.y) { continue }
    crossing = from.x + (to.x - from.x) * (place.y - from.y) / (to.y - from.y)
    if crossing > place.x {
      turns += if to.y > from.y { 1 } else { -1 }
    }
  }

  turns
}

pub const bare_paper = 248.0

// A slow model of the canvas. Ink has a red of 20.
pub fn red_at(dabs: [Dab], place: Point, under: F64 = bare_paper) -> F64 {
  var red = under
  for dab in dabs {
    if dab.shapes.sum(shape => winding(shape, place)) == 0 { continue }
    strength = dab.mist.map(it => (it.bottom - place.y) / (it.bottom - it.top)) else 1.0
    red += (20.0 - red) * dab.tone * strength.clamp(0.0, 1.0)
  }

  red
}
