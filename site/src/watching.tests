import test_tabs { BrowserTab, becomes_true, css, open_tab, wait }
import ./album/painting { Painting }
import ./helpers {
  Hung, copy_link, link_to, open_game, paint_one_mountain, painting_keys, save_picture, well_jumped,
}
import ./ink/mounting { Mounting }
import ./ink/repainting
import ./ink/strokes
import ./point { Point }

with test_tabs

// Looks for the seal's border, and at the middle of the first line of a few strokes.
fn seen(tab: BrowserTab, made: Painting, mounting: Mounting) -> Text {
  hung = Hung(tab, mounting.frame)
  var found = List<Text>()
  for (beat, name) in [(0, "mountain"), (8, "pine"), (21, "pagoda")] {
    outline = strokes.dabs(made.landscape(), beat, made.strokes[beat])[0].shapes[0]
    middle = outline[outline.size / 4].toward(outline[outline.size - 1 - outline.size / 4], 0.5)
    if hung.color_on(middle).r < (if beat == 0 { 200 } else { 80 }) { found.push(name) }
  }

  border = hung.color_on(mounting.seal_place + Point(74.0, 0.0))
  if border.r > border.g + 80 { found.push("seal") }
  found.join(" ")
}

test "the strokes come in order and the seal last, while saving and copying give the whole" {
  set_time_limit(3m)
  made = well_jumped(512, 45)
  mounting = repainting.repaint(made, _ => {}, () => {})
  tab = open_tab(link_to(made))
  tab.set_frame_rate(12)
  (whole, wall) = (save_picture(tab), tab.screen())
  boxes = tab.bounding_boxes(css("canvas, footer button"))

  tab.click("Watch it painted")
  expect seen(tab, made, mounting) == ""
    and tab.bounding_boxes(css("canvas, footer button")) == boxes
  wait(1900ms)
  expect seen(tab, made, mounting) == "mountain"
  wait(3100ms)
  expect seen(tab, made, mounting) == "mountain pine"
  tab.click("Save picture")
  expect copy_link(tab) == link_to(made)
  wait(6s)
  expect seen(tab, made, mounting) == "mountain pine pagoda"
  wait(4s)
  expect seen(tab, made, mounting) == "mountain pine pagoda seal"
  expect tab.screen() == wall and painting_keys(tab).is_empty()
  expect becomes_true(helpers.time_to_save, () => tab.downloads().size == 2)
    and tab.downloads()[1] == whole
}

test "Stop or Escape shows the finished painting, which is still kept just once" {
  set_time_limit(2m)
  tab = open_game()
  paint_one_mountain(tab)
  for key in ["space", "escape"] {
    tab.click("Watch it painted")
    wait(100ms)
    expect tab.is_focused("Stop") and not tab.is_visible(css("#painting"))
    tab.press(key)
    expect tab.is_visible(css("#painting")) and not tab.is_visible(css("#replay"))
  }

  expect painting_keys(tab).size == 1
}

test "more than 80 strokes take 20 seconds" {
  set_time_limit(3m)
  tab = open_tab(link_to(well_jumped(7, 120)))
  tab.set_frame_rate(2)
  tab.click("Watch it painted")
  wait(19500ms)
  expect tab.is_visible("Stop")
  wait(1500ms)
  expect tab.is_visible("Watch it painted")
}
