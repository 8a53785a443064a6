import test_tabs { BrowserTab, becomes_true, css, open_tab, wait }
import ./album/painting { Painting }
import ./helpers {
  expect_all_in_view, jump_well, link_to, open_album, open_game, paint_one_mountain, painting_keys,
  text_of, well_jumped,
}

with test_tabs

const cloud = "Drifting Cloud over Lost Sandal River"
const rain = "Clearing Rain over Wild Goose Lake"

fn titles(tab: BrowserTab) -> List<Text> { tab.texts(css("cite")) }
fn picture(place: Int) -> Text { css("li:nth-child({place}) button") }

fn remove(tab: BrowserTab, place: Int) {
  tab.click(picture(place))
  tab.click("Remove")
  tab.click(css("dialog button", text: "Remove"))
  expect becomes_true(1s, () => tab.is_visible("Your album"))
  expect tab.is_focused(css("h1"))
}

test "removing asks first, takes only that painting, and leaves the longest run" {
  set_time_limit(3m)
  tab = open_album(List.filled(2, well_jumped(7, 1)), width: 640)
  tab.visit("/?landscape=9")
  tab.click("Step in")
  wait(400ms)
  jump_well(tab, 3)
  wait(4200ms)
  tab.click("Album")
  tab.click(picture(1))
  expect text_of(tab, ".label > *")
    == "{rain} | 3 mountains | 3 strokes: 3 full, 3 on the mark | Mar 1, 2027"
  tab.click("Remove")
  tab.click("Cancel")
  tab.back()
  expect titles(tab) == [rain, cloud, cloud]

  remove(tab, 1)
  expect titles(tab) == [cloud, cloud]
  tab.back()
  expect text_of(tab, ".kept") == "Removed from your album"
  tab.reload()
  wait(1s)
  tab.click("Album")
  expect titles(tab) == [cloud, cloud]
  remove(tab, 1)
  expect painting_keys(tab) == ["painting/1"]

  tab.click("Step in")
  paint_one_mountain(tab)
  expect text_of(tab, ".best") == "Your longest run: 3 strokes"
  tab.visit("/#album/2")
  expect tab.is_visible("This painting isn't in your album") and not tab.is_visible(css("canvas"))
}

test "the keyboard alone chooses a painting, and Back finds the album as it was left" {
  set_time_limit(2m)
  tab = open_album(List.filled_by(20, i => well_jumped(if i == 0 { 7 } else { 9 }, 1)))
  tab.press("tab")
  tab.press("tab")
  tab.press("space")
  for _ in 0..22 { tab.press("tab") }
  tab.press("space")
  expect text_of(tab, "h2") == cloud and tab.is_focused("Jump this landscape")
  tab.press("tab")
  tab.press("space")
  expect becomes_true(
    helpers.time_to_save,
    () => tab.downloads().map(it => it.name) == ["{cloud}.png"],
  )

  tab.back()
  expect tab.attribute("Longest first", "aria-pressed") == "true" and tab.is_focused(picture(20))
  expect 0.0 <= tab.bounding_box(picture(20)).y < 700.0
}

test "on a phone, the buttons leave the painting its room, and nothing scrolls sideways" {
  set_time_limit(2m)
  (width, height) = each((390, 800), (320, 568), (740, 360))
  least_width = F64(min(width, height)) * 0.8
  tab = open_game(landscape: 7, width: width, height: height)
  paint_one_mountain(tab)
  expect_all_in_view(tab, width, height)
  expect tab.bounding_box(css("#painting")).width > least_width
  for target in ["Album", picture(1)] {
    tab.tap(target)
    wait(200ms)
    expect not tab.overflows_horizontally(css("html, main, section"))
  }

  expect_all_in_view(tab, width, height)
  expect tab.bounding_box(css("#painting")).width > least_width
}

test "a friend's painting is only kept on request, just once, and isn't my longest run" {
  set_time_limit(3m)
  link = link_to(well_jumped(512, 45))
  tab = open_tab(link)
  tab.set_frame_rate(12)
  expect text_of(tab, "footer button")
    == "Jump this landscape | Save picture | Copy link | Watch it painted | Album | Keep"
  tab.click("Album")
  expect tab.is_visible("No paintings yet") and tab.stored_keys(:local).is_empty()

  tab.visit(link)
  tab.press_in("Keep", "space")
  tab.press("space")
  tab.click("Album")
  expect text_of(tab, "li")
    == "Early Spring over Long Rope Lake Mar 1, 2027 · 45 strokes From a friend"

  tab.visit(link)
  expect tab.is_visible("In your album") and not tab.is_visible("Keep")
  tab.click("Jump this landscape")
  expect tab.address() == "/?landscape=512" and text_of(tab, ".count") == "0 strokes"
  paint_one_mountain(tab)
  expect text_of(tab, ".contents, .best") == "1 mountain | Your longest run: 1 stroke"
  tab.reload()
  expect tab.is_visible(css(".welcome"))
  tab.click("Album")
  expect titles(tab).size == 2
}

test "a link is only in the album if its landscape and every stroke are the same" {
  set_time_limit(2m)
  mine = well_jumped(7, 2)
  var nudged = mine
  nudged.strokes[1].spot.x += 1
  tab = open_album([mine])
  for sent in [mine, nudged, Painting { ..mine, seed: 8 }, well_jumped(7, 1), well_jumped(7, 3)] {
    tab.visit(link_to(sent))
    expect text_of(tab, "footer button:last-child")
      == (if sent == mine { "In your album" } else { "Keep" })
  }
}

test "a full browser says that it couldn't keep a friend's painting, which can be tried again" {
  set_time_limit(2m)
  tab = open_tab(link_to(well_jumped(7, 1)))
  for is_full in [true, false] {
    tab.set_storage_full(is_full)
    tab.click("Keep")
    expect tab.is_visible("Couldn't keep this painting") == is_full
    expect tab.is_visible("In your album") != is_full and painting_keys(tab).is_empty() == is_full
  }
}
