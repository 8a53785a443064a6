// Going Back during a run, and what the address names.
import random
import test_tabs { BrowserTab, css, open_blank_tab, wait }
import ./helpers { open_game, paint_one_mountain, text_of, well_jumped }
import ./land/landscape { Landscape, Seed }

with test_tabs

fn named_title(tab: BrowserTab) -> Text? {
  Landscape(try Seed.of(try tab.address().strip_prefix("/?landscape=")?.to_int())).title
}

fn expect_back_to_pause(tab: BrowserTab) {
  address = tab.address()
  tab.press("space")
  tab.back()
  wait(3s)
  expect text_of(tab, ".hint") == "Paused. Press to carry on." and tab.address() == address

  for _ in 0..2 {
    tab.press("space")
    wait(2s)
  }

  wait(4s)
  expect text_of(tab, ".contents") == "2 mountains" and named_title(tab) == text_of(tab, "h2")
}

test "Back pauses a run that began after the album was closed on an ending" {
  set_time_limit(2m)
  tab = open_game(landscape: 7)
  paint_one_mountain(tab)
  for target in ["Album", "Close", each("New landscape", "Jump again")] { tab.click(target) }
  expect_back_to_pause(tab)
}

test "Back pauses a run that began after the album was closed on the title" {
  set_time_limit(2m)
  tab = open_blank_tab()
  tab.set_frame_rate(12)
  tab.visit("/")
  for target in ["Album", "Close", "Step in"] { tab.click(target) }
  expect_back_to_pause(tab)
}

const beginnings: List<Text> = ["Step in", "Jump again", "New landscape", "Jump this landscape"]

// What someone could do next.
fn next_steps(tab: BrowserTab, can_go_forward: Bool) -> List<Text> {
  var steps =
    tab.texts(css("button")).filter(label => beginnings.has(label) or label is "Album" | "Close")
  if tab.is_visible(css(".framed")) { steps.push("look") }
  if tab.is_visible(css(".hud")) { steps.extend(["trip", "trip"]) }
  if can_go_forward { steps.push("forward") }
  steps + ["back"]
}

test "by any way through the screens, the history pauses a run, and the address names its landscape" {
  set_time_limit(5m)
  walk = each(0..4)
  var dice = random.new(u64(walk))
  tab = open_blank_tab()
  tab.resize(320, 300)
  tab.set_frame_rate(10)

  // This stands for the page that came before.
  tab.visit("/?outside#outside")
  tab.visit(["/", "/?landscape=7", "/#album", helpers.link_to(well_jumped(512, 1))][walk])
  var run_address = "", steps_back = 0
  for _ in 0..30 {
    steps = next_steps(tab, steps_back > 0)
    step = steps[dice.below(steps.size)]
    match step {
      "back" => tab.back()
      "forward" => tab.forward()
      "look" => tab.click(css("li:first-child .framed"))
      "trip" => {
        tab.press("space")
        wait(2s)
        tab.press("space")
        wait(6s)
      }
      else => tab.click(step)
    }

    if tab.address().contains("outside") {
      tab.forward()
      continue
    }

    steps_back = if step == "back" { steps_back + 1 } else { 0 }
    if beginnings.has(step) {
      run_address = tab.address()
      tab.press("space")
      wait(700ms)
    } else if tab.is_visible(css(".hud")) {
      expect text_of(tab, ".hint") == "Paused. Press to carry on." and tab.address() == run_address
    } else if tab.is_visible("Jump again") {
      expect named_title(tab) == text_of(tab, "h2")
    }
  }
}
