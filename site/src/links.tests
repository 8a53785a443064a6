// Copying a painting's link, and opening one.
import test_tabs { becomes_true, css, open_tab, wait }
import ./album/painting { Painting }
import ./helpers {
  copy_link, link_to, ms_to_cue, open_game, open_large, paint_one_mountain, save_picture, stage,
  text_of, well_jumped,
}
import ./land/landscape { Landscape }
import ./rules/game { Stroke }
import ./rules/spot { Spot }

with test_tabs

test "the first run that README.md shows has its label and its link" {
  set_time_limit(2m)
  tab = open_large()
  paint_one_mountain(tab)
  expect tab.texts(css(".label > *")) == [
    "Drifting Cloud over Lost Sandal River",
    "1 mountain",
    "1 stroke: 1 full, 1 on the mark",
    "Your longest run: 1 stroke",
    "Kept in your album",
  ]

  expect copy_link(tab) == "/#painting=AAAABwArGC0edKc-.c7fb0634" and tab.is_visible("Link copied")
  wait(3s)
  expect not tab.is_visible("Link copied")
}

test "a link and the album give the very picture and label that the run ended with" {
  set_time_limit(5m)

  // The demonstration paints on the sheet first, which mustn't show.
  tab = open_tab("/?landscape=512")
  tab.set_frame_rate(12)
  tab.resize(240, 160)  // A small window is quicker to draw.
  wait(1s)
  tab.click("Step in")
  wait(400ms)
  for beat in 0..45 {
    delay = if beat is 2 | 11 { 240 } else { 0 }
    wait(1ms * delay)
    if beat % 10 == 5 {
      tab.finger_down(stage(), 20.0, 100.0)
      tab.finger_up()
    } else {
      tab.press("space")
    }

    wait(1ms * (ms_to_cue(beat + 1) - ms_to_cue(beat) - delay))
  }

  wait(4s)
  tab.resize(1280, 800)
  label = "Early Spring over Long Rope Lake"
    + " | 8 mountains, 13 pines, 11 rooftops and 13 flights of birds"
    + " | 45 strokes: 43 full, 41 on the mark"
  expect text_of(tab, "h2, .contents, .craft") == label
  (picture, link) = (save_picture(tab), copy_link(tab))

  friend = open_tab(link, browser: "friend")
  expect text_of(friend, "h2, .contents, .craft") == label
  expect save_picture(friend) == picture
  expect friend.stored_keys(:local).is_empty()

  tab.reload()
  tab.click("Album")
  tab.click(css(".framed"))
  expect text_of(tab, "h2, .contents, .craft") == label
  expect save_picture(tab) == picture and copy_link(tab) == link
}

test "150 strokes that are all off the mark fit in 2,000 characters, and more still open" {
  set_time_limit(2m)
  count = each(0, 150, 450)
  strokes = List.filled_by(count, beat => Stroke {
    spot: Spot { x: 2_399_999 - beat * 5003, y: 1_349_999 - beat * 2999 },
    clearance: 999 - beat,
    is_on_mark: false,
  })

  link = link_to(Painting(Landscape(99_999), strokes))
  tab = open_tab(link)
  expect becomes_true(1s, () => tab.is_visible(css("#painting")) and tab.is_enabled("Save picture"))
  expect text_of(tab, ".craft") == "{count} strokes: {min(count, 280)} full, 0 on the mark"
  expect copy_link(tab) == link
  expect count > 150 or tab.copied()?.size is some(0..=2000)
}

test "a damaged link shows no picture, stores nothing, and offers a way in" {
  set_time_limit(2m)
  link = link_to(well_jumped(512, 45))
  damaged = each(
    link[..link.size - 1] + "",
    link[..link.size - 9] + "",
    link[..250] + "x" + link[251..],
    link[..250] + "%" + link[251..],
    link.replace("painting", "pointing"),
    "/#painting=",
  )

  tab = open_tab(link)
  expect tab.is_visible(css("canvas"))
  tab.visit(damaged)
  expect tab.is_visible("This link is damaged") and not tab.is_visible(css("canvas"))
  expect tab.stored_keys(:local).is_empty()
  tab.press("space")
  expect text_of(tab, ".count") == "0 strokes" and not tab.address().has('#')
}

test "a painting that couldn't be kept can still be saved and sent" {
  set_time_limit(2m)
  tab = open_game()
  tab.set_storage_full(true)
  paint_one_mountain(tab)
  expect tab.is_visible("Couldn't keep this painting")
  expect save_picture(tab) == save_picture(open_tab(copy_link(tab), browser: "friend"))
}

test "going Back to a link pauses the run that began there" {
  set_time_limit(2m)
  tab = open_tab(link_to(well_jumped(512, 1)))
  tab.set_frame_rate(12)
  wait(1s)
  tab.double_click("Jump this landscape")
  expect tab.address() == "/?landscape=512"
    and text_of(tab, ".hint").starts_with("Aim at the dashed")
  tab.press("space")
  wait(800ms)
  tab.back()
  wait(5s)
  expect text_of(tab, "h2") == "Early Spring over Long Rope Lake"
  tab.forward()
  expect text_of(tab, ".count, .hint") == "1 stroke | Paused. Press to carry on."

  tab.back()
  tab.click("Album")
  tab.click("Close")
  expect tab.address() == "/?landscape=512" and text_of(tab, ".count") == "1 stroke"
}
