import test_tabs { BrowserTab, becomes_true, css, open_tab, wait }
import ./helpers { jump_well, link_to, open_album, open_game, painting_keys, text_of, well_jumped }

with test_tabs

const cloud = "Drifting Cloud over Lost Sandal River"
const rain = "Clearing Rain over Wild Goose Lake"

fn titles(tab: BrowserTab) -> List<Text> { tab.texts(css("cite")) }
fn picture(place: Int) -> Text { css("li:nth-child({place}) button") }

fn remove(tab: BrowserTab, place: Int) {
  tab.click(picture(place))
  tab.click("Remove")
  tab.click(css("dialog button", text: "Remove"))
  expect becomes_true(1s, () => tab.is_visible("Your album"))
}

test "removing asks first, takes only that painting, and leaves the longest run" {
  set_time_limit(3m)
  tab = open_album(List.filled(2, well_jumped(7, 1)), width: 640)
  tab.visit("/?landscape=9")
  tab.click("Step in")
  wait(400ms)
  jump_well(tab, 3)
  wait(4200ms)
  tab.click("Album")
  tab.click(picture(1))
  expect text_of(tab, ".label > *")
    == "{rain} | 3 mountains | 3 strokes: 3 full, 3 on the mark | Mar 1, 2027"
  tab.click("Remove")
  tab.click("Cancel")
  tab.back()
  expect titles(tab) == [rain, cloud, cloud]

  remove(tab, 1)
  expect titles(tab) == [cloud, cloud]
  tab.back()
  expect text_of(tab, ".kept") == "Removed from your album"
  tab.reload()
  wait(1s)
  tab.click("Album")
  expect titles(tab) == [cloud, cloud]
  remove(tab, 1)
  expect painting_keys(tab) == ["painting/1"]

  tab.click("Step in")
  tab.press("space")
  wait(5600ms)
  expect text_of(tab, ".best") == "Your longest run: 3 strokes"
  tab.visit("/#album/2")
  expect tab.is_visible("This painting isn't in your album") and not tab.is_visible(css("canvas"))
}

test "the keyboard alone chooses a painting, and Back finds the album as it was left" {
  set_time_limit(2m)
  tab = open_album(List.filled_by(20, i => well_jumped(if i == 0 { 7 } else { 9 }, 1)))
  tab.press("tab")
  tab.press("tab")
  tab.press("space")
  for _ in 0..22 { tab.press("tab") }
  tab.press("space")
  expect text_of(tab, "h2") == cloud and tab.is_focused("Jump this landscape")
  tab.press("tab")
  tab.press("space")
  expect becomes_true(5s, () => tab.downloads().map(it => it.name) == ["{cloud}.png"])

  tab.back()
  expect tab.attribute("Longest first", "aria-pressed") == "true" and tab.is_focused(picture(20))
  expect 0.0 <= tab.bounding_box(picture(20)).y < 700.0
}

fn expect_room_for_painting(tab: BrowserTab, width: F64, height: F64) {
  hung = tab.bounding_box(css("#painting"))
  expect hung.width > min(width, height) * 0.8
  for box in tab.bounding_boxes(css(".label, footer button")) {
    expect box.x >= 0.0
      and box.x + box.width <= width
      and box.y >= 0.0
      and box.y + box.height <= height
    expect not box.overlaps(hung)
  }
}

test "on a phone, the buttons leave the painting its room, and nothing scrolls sideways" {
  set_time_limit(2m)
  (width, height) = each((390, 800), (320, 568), (740, 360))
  tab = open_game(landscape: 7, width: width, height: height)
  tab.press("space")
  wait(5600ms)
  expect_room_for_painting(tab, F64(width), F64(height))
  for target in ["Album", picture(1)] {
    tab.tap(target)
    wait(200ms)
    expect not tab.overflows_horizontally(css("html, main, section"))
  }

  expect_room_for_painting(tab, F64(width), F64(height))
}
