import test_tabs { BrowserTab, becomes_true, css, open_tab, wait }
import ./helpers {
  jump_well, open_album, open_game, paint_one_mountain, painting_keys, save_picture, text_of,
  well_jumped,
}
import ./point { spread }

with test_tabs

const cloud = "Drifting Cloud over Lost Sandal River"
const rain = "Clearing Rain over Wild Goose Lake"

fn captions(tab: BrowserTab) -> List<Text> { tab.texts(css("li")) }

// Ends 200 ms after the trip.
fn jump_once(tab: BrowserTab) {
  tab.visit("/?landscape=7")
  tab.click("Step in")
  wait(400ms)
  tab.press("space")
  wait(1938ms)
}

test "the album has each finished run, and neither the demonstration nor an unfinished one" {
  set_time_limit(5m)
  tab = open_game(landscape: 9, width: 640, height: 400)
  jump_well(tab, 3)
  wait(1s)
  jump_once(tab)
  jump_once(tab)
  tab.reload()
  tab.click("Album")
  (short, long) = ("{cloud} Mar 1, 2027 · 1 stroke", "{rain} Mar 1, 2027 · 3 strokes")
  expect captions(tab) == [short, short, long]
  tab.click("Longest first")
  expect captions(tab) == [long, short, short]

  tab.click("Close")
  tab.resize(440, 160)  // A small stage is quicker to draw.
  tab.set_frame_rate(10)
  wait(2m)
  tab.press("space")
  jump_well(tab, 2)
  tab.reload()
  tab.click("Album")
  expect captions(tab) == [short, short, long]
}

test "paintings of one length are newest first, and only those in view are painted" {
  set_time_limit(2m)
  tab = open_album(List.filled_by(30, i => well_jumped(7, if i is 3 | 8 { 2 } else { 1 })))
  expect tab.texts(css("li small"))[..2] == ["Jan 30, 2027 · 1 stroke", "Jan 29, 2027 · 1 stroke"]
  tab.click("Longest first")
  expect tab.texts(css("li small"))[..3]
    == ["Jan 9, 2027 · 2 strokes", "Jan 4, 2027 · 2 strokes", "Jan 30, 2027 · 1 stroke"]

  expect becomes_true(2s, () => tab.count(css("li canvas")) == 12)
  tab.scroll_by(css(".album"), 0.0, 9000.0)
  expect becomes_true(2s, () => tab.is_visible(css("li:last-child canvas")))
}

test "each frame shows its own painting, with its seal" {
  set_time_limit(2m)
  paintings = [well_jumped(512, 1), well_jumped(9, 3)]
  tab = open_album(paintings)
  expect becomes_true(2s, () => tab.count(css("li canvas")) == 2)
  for i, made in paintings {
    (canvas, small) = (css("li:nth-child({2 - i}) canvas"), Miniature(made))
    box = tab.bounding_box(canvas)
    (across, down) = (box.width / F64(small.width), box.height / F64(small.height))
    expect across.is_near(down, 0.01)
    for row in 0..small.height by 8 {
      ink = small.ink[row * small.width + small.width / 2]
      shown = tab.color_at(canvas, (F64(small.width / 2) + 0.5) * across, (F64(row) + 0.5) * down)
      expect F64(shown.r).is_near(248.0 - 228.0 * F64(ink) / 255.0, 2.0)
    }

    expect spread(12).any(share => {
      place = small.seal.from.toward(small.seal.middle(), share)
      color = tab.color_at(canvas, place.x * across, place.y * down)
      color.r > color.g + 40
    })
  }
}

test "paintings that can't be read are counted and left stored, and the rest are shown" {
  set_time_limit(2m)
  tab = open_album(List.filled(4, well_jumped(9, 3)))
  good = tab.stored(:local, "painting/1") else panic("it was just stored")
  spoiled = ["", good.replace("AAAACQ", "AAAACg"), good.replace("2027-01-01", "Monday")]
  for i, text in spoiled { tab.store(:local, "painting/{i + 1}", text) }
  expect tab.is_visible("3 paintings can't be read. They're still stored.")
  expect text_of(tab, "cite") == rain

  jump_once(tab)
  tab.visit("/#album")
  expect text_of(tab, "cite") == "{cloud} | {rain}"
  for i, text in spoiled { expect tab.stored(:local, "painting/{i + 1}") == text }
}

test "one painting that can't be read is spoken of as one" {
  set_time_limit(2m)
  tab = open_album(List.filled(2, well_jumped(7, 1)))
  tab.store(:local, "painting/2", "")
  expect text_of(tab, ".unreadable, cite")
    == "1 painting can't be read. It's still stored. | {cloud}"
}

test "two tabs keep each other's paintings, and a full browser drops none" {
  set_time_limit(3m)
  (first, second) = (open_game(width: 640, height: 400), open_game(width: 640, height: 400))
  paint_one_mountain(first)
  first.click("Jump again")

  // The second tab trips at the same moment as the first, or during its run.
  second.press("space")
  jump_well(first, each(1, 2))
  wait(4300ms)
  second.click("Album")
  three = captions(second)
  expect three.size == 3

  first.set_storage_full(true)
  first.click("Jump again")
  paint_one_mountain(first)
  expect first.is_visible("Couldn't keep this painting")
  first.reload()
  first.click("Album")
  expect captions(first) == three
}

test "Space works the focused button, and starts no run behind it" {
  set_time_limit(2m)
  tab = open_tab("/")
  tab.press("tab")
  expect tab.is_focused("Album")
  tab.press("space")
  tab.press("space")
  expect tab.is_visible("No paintings yet")
  tab.back()
  expect tab.is_visible(css(".welcome")) and tab.address() == "/"

  tab.forward()
  tab.press_in("Step in", "space")
  expect text_of(tab, ".hint").starts_with("Aim at the dashed")
}

test "closing the album goes back to the ending that it was opened from" {
  set_time_limit(2m)
  tab = open_game()
  paint_one_mountain(tab)
  picture = save_picture(tab)
  tab.click("Album")
  tab.click("Close")
  expect tab.address() == "/?landscape=2" and save_picture(tab) == picture
  expect painting_keys(tab).size == 1
}
