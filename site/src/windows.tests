// A finished painting in a small window.
import test_tabs { BoundingBox, BrowserTab, css, open_blank_tab, wait }
import ./helpers { copy_link, jump_well, open_game, save_picture, text_of }

with test_tabs

fn is_inside(box: BoundingBox, outer: BoundingBox) -> Bool {
  outer.x <= box.x
    and box.x + box.width <= outer.x + outer.width + 0.5
    and outer.y <= box.y
    and box.y + box.height <= outer.y + outer.height + 0.5
}

// Nothing has to be scrolled to, except for some lines of the label.
fn expect_all_in_view(tab: BrowserTab) {
  (screen, hung) = (tab.bounding_box(css("main")), tab.bounding_box(css("#painting")))
  expect is_inside(hung, screen) and (hung.width >= 240.0 or hung.height >= 150.0)
  boxes = tab.bounding_boxes(css(".label, footer button"))
  expect boxes.size >= 7
  for i, box in boxes {
    expect is_inside(box, screen) and box.height >= 24.0
    expect not box.overlaps(hung) and not boxes[..i].any(other => other.overlaps(box))
  }
}

fn use_shared_buttons(tab: BrowserTab) {
  _ = save_picture(tab)
  _ = copy_link(tab)
  tab.click("Watch it painted")
  tab.click("Stop")
}

test "in a small window, the ending shows its painting, and each button works" {
  set_time_limit(3m)
  (width, height) = each((320, 300), (360, 340), (412, 380), (568, 320))
  tab = open_game(landscape: 7, width: width, height: height)
  for last in ["Jump again", "New landscape"] {
    tab.press("space")
    wait(5600ms)
    expect_all_in_view(tab)
    use_shared_buttons(tab)
    tab.click("Album")
    tab.click("Close")
    tab.click(last)
    expect text_of(tab, ".count") == "0 strokes"
  }
}

test "on a small phone, a long run's painting shows at the ending, in the album and by its link" {
  set_time_limit(5m)
  tab = open_blank_tab()
  tab.add_touch_screen()
  tab.resize(240, 160)  // A small window is quicker to draw.
  tab.set_frame_rate(12)
  tab.visit("/?landscape=512")
  tab.click("Step in")
  jump_well(tab, 120)
  tab.resize(320, 454)
  wait(4s)
  expect text_of(tab, ".craft") == "120 strokes: 120 full, 120 on the mark"
  expect_all_in_view(tab)
  link = copy_link(tab)

  tab.tap("Album")
  tab.tap(css(".framed"))
  use_shared_buttons(tab)
  expect_all_in_view(tab)
  tab.tap("Remove")
  tab.tap(css("dialog button", text: "Remove"))
  wait(1s)

  tab.visit(link)
  use_shared_buttons(tab)
  expect_all_in_view(tab)
  tab.tap("Keep")
  expect tab.is_visible("In your album")
  tab.tap("Jump this landscape")
  expect text_of(tab, ".count") == "0 strokes"
}
