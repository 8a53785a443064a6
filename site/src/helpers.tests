// Steps that the page tests share.
import test_tabs { BrowserTab, css, open_blank_tab, wait }
import ./point { Point }
import ./scene/camera
import ./session { Session }

pub const window = Point(800.0, 600.0)

// Opens landscape 2, with the ropes waiting for the first press.
pub fn open_game() -> BrowserTab {
  tab = open_blank_tab()
  tab.resize(800, 600)
  tab.set_frame_rate(12)
  tab.visit("/?landscape=2")
  tab.click("Step in")
  wait(400ms)
  tab
}

pub fn stage() -> Text { css(".stage") }

pub fn first_mark() -> Point {
  fresh = Session(2)
  camera.following(fresh, window).project(Point.from_spot(fresh.run.mark))
}

pub fn text_of(tab: BrowserTab, selector: Str) -> Text { tab.texts(css(selector)).join(" | ") }
