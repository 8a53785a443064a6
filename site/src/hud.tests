import test_tabs { BoundingBox, css, wait }
import ./helpers { ms_to_cue, open_game, play_until_cue, text_of }
import ./point { Point }
import ./scene/camera
import ./session { Session }

with test_tabs

// Where the camera shows the feet of someone who has strayed as far as this.
fn feet_at(place: Point, screen: Point) -> Point {
  var eye = camera.following(Session(2), screen)
  eye.keep_in_view(place, screen)
  eye.project(place)
}

test "on a phone that's on its side, the news of a trip doesn't hide the rope" {
  set_time_limit(2m)
  tab = open_game()
  tab.resize(740, 340)
  tab.press("space")
  wait(1900ms)
  expect text_of(tab, ".hint") == "Caught by the rope!"
  expect feet_at(Point(1200.0, 1350.0), Point(740.0, 340.0)).y < tab.bounding_box(css(".hint")).y
}

test "in any window, nothing lies over a place where the jumper can be caught" {
  set_time_limit(3m)
  tab = open_game()
  tab.press("space")
  wait(1900ms)
  for width in [320, 390, 568, 844, 1280] {
    for height in 300..=800 by 25 {
      tab.resize(width, height)
      screen = Point(F64(width), F64(height))
      (from, to) = (feet_at(Point(-9000.0, -900.0), screen), feet_at(Point(9000.0, 1350.0), screen))
      ground = BoundingBox { x: from.x, y: from.y, width: to.x - from.x, height: to.y - from.y }
      for box in tab.bounding_boxes(css("main :is(p, li, button)")) {
        expect not box.overlaps(ground)
      }
    }
  }

  expect text_of(tab, ".hint") == "Caught by the rope!"
}

test "after eight mountains, the ropes go on to pines" {
  set_time_limit(2m)
  tab = open_game()
  for beat in 0..8 {
    expect text_of(tab, ".subjects [aria-current=true]") == "Mountains"
    tab.press("space")
    wait(1371ms - 40ms * beat)
  }

  expect text_of(tab, ".count, .verdict, .subjects [aria-current=true]")
    == "8 strokes | Full and true × 8 | Pines"
}

test "the rooftops are underlined from 21 strokes, and the birds from 32" {
  set_time_limit(3m)
  tab = play_until_cue(20)
  tab.resize(1280, 800)
  var underlined = List<Text>()
  for beat in 20..=32 {
    if beat is 20 | 21 | 31 | 32 {
      underlined.push(text_of(tab, ".count b, .subjects [aria-current=true]"))
    }

    tab.press("space")
    wait(1ms * (ms_to_cue(beat + 1) - ms_to_cue(beat)))
  }

  expect underlined == ["20 | Pines", "21 | Rooftops", "31 | Rooftops", "32 | Birds"]
}
