// A finished painting in a small window.
import test_tabs { BrowserTab, css, open_blank_tab, wait }
import ./helpers {
  copy_link, expect_all_in_view, is_inside, jump_well, link_to, open_game, paint_one_mountain,
  save_picture, text_of, well_jumped,
}
import ./land/landscape { Landscape, Seed }
import ./rules/spot { Spot, field_height, field_width }

with test_tabs

// A label only scrolls by whole pixels.
fn label_shows(tab: BrowserTab, line: Str) -> Bool {
  is_inside(tab.bounding_box(css(line)), tab.bounding_box(css(".label")), slack: 0.5)
}

fn use_shared_buttons(tab: BrowserTab) {
  _ = save_picture(tab)
  _ = copy_link(tab)
  tab.click("Watch it painted")
  tab.click("Stop")
}

test "in a small window, the ending shows its painting, and each button works" {
  set_time_limit(3m)
  (width, height) = each((320, 300), (360, 340), (412, 380), (568, 320))
  tab = open_game(landscape: 7, width: width, height: height)
  for last in ["Jump again", "New landscape"] {
    paint_one_mountain(tab)
    expect_all_in_view(tab, width, height)
    tab.scroll_by(css(".label"), 0.0, 200.0)
    expect label_shows(tab, ".kept")
    use_shared_buttons(tab)
    tab.click("Album")
    tab.click("Close")
    tab.click(last)
    expect text_of(tab, ".count") == "0 strokes"
  }
}

test "on a small phone, a long run's painting shows at the ending, in the album and by its link" {
  set_time_limit(5m)
  tab = open_blank_tab()
  tab.add_touch_screen()
  tab.resize(240, 160)  // A small window is quicker to draw.
  tab.set_frame_rate(12)
  tab.visit("/?landscape=512")
  tab.click("Step in")
  jump_well(tab, 120)
  tab.resize(320, 454)
  wait(4s)
  expect text_of(tab, ".craft") == "120 strokes: 120 full, 120 on the mark"
  expect_all_in_view(tab, 320, 454)
  link = copy_link(tab)

  tab.tap("Album")
  tab.tap(css(".framed"))
  use_shared_buttons(tab)
  expect_all_in_view(tab, 320, 454)
  tab.tap("Remove")
  tab.tap(css("dialog button", text: "Remove"))
  wait(1s)

  tab.visit(link)
  use_shared_buttons(tab)
  expect_all_in_view(tab, 320, 454)
  tab.tap("Keep")
  expect tab.is_visible("In your album")
  tab.tap("Jump this landscape")
  expect text_of(tab, ".count") == "0 strokes"
}

fn wordiest_seed() -> Seed {
  List.filled_by(500, i => i + 1).max_by(seed => Landscape(seed).title.size)
    else panic("it has 500")
}

// These include the smallest window that has each of the layouts.
fn expect_all_in_any_window(tab: BrowserTab) {
  for width in [320, 360, 412, 460, 461, 530, 600, 601, 740, 1280] {
    for height in [300, 340, 400, 454, 500, 501, 600, 601, 761] {
      tab.resize(width, height)
      expect_all_in_view(tab, width, height)
      expect not tab.overflows_horizontally(css("html, main, section, footer, .label"))
      if tab.is_visible(css(".refused")) { expect label_shows(tab, ".refused") }
    }
  }
}

test "in any window, the squarest or the widest painting has room, beside the longest label" {
  set_time_limit(5m)
  var made = well_jumped(wordiest_seed(), 120)
  is_wide = each(false, true)
  for beat, edit stroke in made.strokes {
    stroke.spot = if is_wide {
      Spot { x: beat % 2 * field_width, y: 0 }
    } else {
      Spot { x: 0, y: beat % 2 * field_height }
    }
  }

  tab = open_blank_tab()
  if is_wide { tab.add_touch_screen() }
  tab.visit(link_to(made))
  wait(1s)
  hung = tab.bounding_box(css("#painting"))
  expect (hung.width / hung.height).is_near(if is_wide { 2.1 } else { 1.0 }, 0.01)
  tab.click("Keep")
  expect_all_in_any_window(tab)
  tab.click("Album")
  tab.click(css(".framed"))
  wait(1s)
  expect_all_in_any_window(tab)
}

test "in any window, the ending has room for its painting, and for saying that it wasn't kept" {
  set_time_limit(5m)
  tab = open_game(landscape: wordiest_seed(), width: 240, height: 160)
  tab.set_storage_full(true)
  jump_well(tab, 34)
  wait(4s)
  expect text_of(tab, ".refused") == "Couldn't keep this painting"
  expect_all_in_any_window(tab)
}
