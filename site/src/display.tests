// These read the stage back as a game is played, and look for what the rules say is there.
import math { tau }
import test_tabs { BrowserTab, TestColor, css, wait }
import ./area
import ./canvas_model { red_at }
import ./helpers { first_mark, open_game, paint_one_mountain, text_of }
import ./ink/framing
import ./ink/strokes
import ./point { spread, units }
import ./rules/ropes { Rope }
import ./rules/spot { Spot }
import ./rules/tempo { cue }
import ./scene/turners { Turners }
import ./session { Session }

with test_tabs

const black = TestColor { r: 20, g: 22, b: 27, a: 255 }
const gray = TestColor { r: 77, g: 74, b: 70, a: 255 }
const red = helpers.vermilion

// A page, and a model that's given the same presses and frames.
data Twin { tab: BrowserTab, model: Session, scene: Stage, pair: Turners }

fn Twin.new() -> Twin {
  (tab, model) = (open_game(), Session(2))
  tab.set_frame_rate(10)
  pair = Turners { middle: Point.from_spot(model.run.spot) }
  Twin { tab, scene: Stage(model, helpers.window), pair, model }
}

fn Twin.next_frame(edit self) {
  wait(100ms)
  @model.advance(100.0)
  @scene.advance(@model, helpers.window, 100.0)
  @pair.keep_up(@model.run, 100.0)
}

// Taps with a finger, this many units to the right of the mark.
fn Twin.tap(edit self, wide: F64) {
  place = Point.from_spot(@model.run.mark) + Point(wide, 0.0)
  pixel = @scene.eye.project(place)
  @tab.finger_down(helpers.stage(), pixel.x, pixel.y)
  @tab.finger_up()
  @model.point_at(place)
  @model.press()
  @model.release()
}

fn Twin.is_on_cue(self) -> Bool {
  @model.run.jumper.motion == :standing and @model.run.phase >= cue
}

// Clears this many ropes and is caught by the next. It looks at every frame until then.
fn Twin.play(edit self, jumps: Int, wide: F64, look: fn(Twin)) {
  while not @model.run.is_over {
    look(self)
    if @is_on_cue() and @model.run.beat < jumps { @tap(wide) }
    @next_frame()
  }

  expect text_of(@tab, ".count b, .hint") == "{jumps} | Caught by the rope!"
}

fn Twin.color_over(self, place: Point, height: F64 = 0.0) -> TestColor {
  pixel = @scene.eye.project(place, height: height)
  @tab.color_at(helpers.stage(), pixel.x, pixel.y)
}

// A ring has gaps, and people stand in front of it, so this asks to see some of each half.
fn Twin.shows_ring(self, middle: Spot, radius: F64, color: TestColor) -> Bool {
  [0.0, 0.5].all(half => {
    spread(40).any(share => {
      @color_over(Point.from_spot(middle) + Point.at_angle((half + share / 2.0) * tau) * radius)
        == color
    })
  })
}

test "every frame shows both ropes, and the jumper at the height that the rules go by" {
  set_time_limit(3m)
  var twin = Twin()
  twin.play(2, 0.0, now => {
    for rope in Rope.all {
      curve = now.pair.rope_curve(now.model.run, rope)
      for side in [curve[10..20], curve[21..31]] {
        expect side.any(it => now.color_over(it.place, height: it.height) == black)
      }
    }

    (feet, soles) = (Point.from_spot(now.model.run.spot), units(now.model.run.jumper.height()))
    expect [54.0, 47.0, 40.0, 61.0].any(tunic => now.color_over(feet, height: soles + tunic) == red)
  })
}

test "each mark is shown until its landing, in red if it's aimed at and in gray if not" {
  set_time_limit(3m)
  wide = each(0.0, 100.0)
  var twin = Twin()
  twin.play(3, wide, now => {
    mark = now.model.run.mark

    // A far mark can appear beyond the edge, until the camera has moved on from the landing.
    pixel = now.scene.eye.project(Point.from_spot(mark))
    if not (55.0 < pixel.x < helpers.window.x - 55.0) {
      expect not now.model.run.jumper.is_airborne() and now.model.run.phase < 400
      return
    }

    expect now.shows_ring(mark, 55.0, if now.model.aim() == mark { red } else { gray })
  })

  expect twin.model.run.strokes.all(stroke => stroke.is_on_mark == (wide == 0.0))
}

test "the ring round the jumper's feet is red from the cue on" {
  set_time_limit(3m)
  var twin = Twin()
  twin.play(1, 100.0, now => {
    if now.model.run.jumper.is_airborne() { return }
    expect now.shows_ring(now.model.run.spot, 30.0, red) == now.is_on_cue()
  })
}

test "either rope is seen on the ankles that it catches, and is held there for half a second" {
  set_time_limit(3m)
  (jumps, wide) = each((1, 100.0), (2, 0.0))
  var twin = Twin()
  twin.play(jumps, wide, _ => {})
  for _ in 0..6 {
    expect twin.color_over(Point.from_spot(twin.model.run.spot), height: 7.0) == black
    twin.next_frame()
  }
}

test "the mark is drawn where it's aimed at, and the rope is drawn on the ankles that it catches" {
  set_time_limit(2m)
  tab = open_game()
  expect tab.color_at(helpers.stage(), first_mark().x, first_mark().y) == red

  var model = Session(2)
  model.press()
  model.release()
  for _ in 0..22 { model.advance(100.0) }
  between_ankles =
    camera.following(model, helpers.window).project(Point.from_spot(model.run.spot), height: 7.0)

  tab.press("space")
  wait(1400ms)
  expect tab.color_at(helpers.stage(), between_ankles.x, between_ankles.y).r > 60
  wait(800ms)
  expect tab.color_at(helpers.stage(), between_ankles.x, between_ankles.y) == black
}

test "a stroke shows on the paper during the run, but not before its landing" {
  set_time_limit(3m)
  var twin = Twin()
  slope = Point.from_spot(twin.model.run.mark) + Point(0.0, 110.0)
  twin.play(1, 0.0, now => {
    if now.model.run.strokes.is_empty() { expect now.color_over(slope).r > 230 }
  })

  inked = red_at(strokes.dabs(twin.model.land, 0, twin.model.run.strokes[0]), slope)
  expect inked < 220.0 and F64(twin.color_over(slope).r).is_near(inked, 14.0)
}

test "a pine doesn't wait for the end of the run either" {
  set_time_limit(3m)
  var twin = Twin()
  twin.play(9, 0.0, _ => {})

  // The first shape is the outline of the trunk, up one side and down the other.
  trunk = strokes.dabs(twin.model.land, 8, twin.model.run.strokes[8])[0].shapes[0]
  core = List.filled_by(trunk.size / 2, i => trunk[i].toward(trunk[trunk.size - 1 - i], 0.5))

  // The jumper stands in front of the lower half, and the tip is too thin to be dark.
  for place in core[24..30] { expect twin.color_over(place).r < 100 }
}

// The seal is speckled, and the ropes lie across it, so this asks to see some of each side.
fn shows_seal(tab: BrowserTab, eye: camera.Camera, middle: Point) -> Bool {
  border = Area.around(middle, Point(148.0, 148.0)).corners()
  [0, 1, 2, 3].all(side => {
    [0.1, 0.5, 0.9].any(share => {
      pixel = eye.project(border[side].toward(border[(side + 1) % 4], share))
      color = tab.color_at(helpers.stage(), pixel.x, pixel.y)
      color.r > color.g + 80
    })
  })
}

test "the seal appears where the jumper falls, and has left for its corner before the hanging" {
  set_time_limit(3m)
  var twin = Twin()
  twin.play(1, 0.0, _ => {})
  fall = Point.from_spot(twin.model.run.spot)
  for _ in 0..13 {
    expect shows_seal(twin.tab, twin.scene.eye, fall) == (ending.fall(twin.model) == 1.0)
    twin.next_frame()
  }

  wait(2200ms)
  expect text_of(twin.tab, ".contents") == ""
  wait(100ms)

  // The stage still has the last frame of the rise.
  var inked = area.nothing
  for dab in strokes.dabs(twin.model.land, 0, twin.model.run.strokes[0]) {
    inked = framing.with_dab(inked, dab)
  }

  (kept, box) = (framing.frame(inked), twin.tab.bounding_box(css("#painting")))
  opening = Area { from: Point(box.x, box.y), to: Point(box.x + box.width, box.y + box.height) }
  eye = camera.overhead(kept, opening)
  expect shows_seal(twin.tab, eye, kept.from + Point(120.0, 120.0))
  expect not shows_seal(twin.tab, eye, fall)
}

test "the view rises until the painting lies just where it will hang" {
  set_time_limit(3m)
  tab = open_game()
  paint_one_mountain(tab)
  box = tab.bounding_box(css("#painting"))
  for (x, y, inward) in [(box.x, box.y, 12.0), (box.x + box.width, box.y + box.height, -12.0)] {
    expect tab.color_at(helpers.stage(), x + inward, y + inward).r > 230
    expect tab.color_at(helpers.stage(), x - inward, y - inward).r < 50
  }
}

// A window is a width, a height and a pixel ratio. The first is only kept for a frame, so that the
// camera hasn't settled, and nothing that's left over from it can pass for the mark's dot.
fn shows_mark_after_change(before: (Int, Int, F64), after: (Int, Int, F64)) -> Bool {
  tab = open_game()
  for ((width, height, pixel_ratio), time) in [(before, 100ms), (after, 2s)] {
    tab.resize(width, height, pixel_ratio: pixel_ratio)
    wait(time)
  }

  mark = first_mark(screen: Point(F64(after.0), F64(after.1)))
  tab.color_at(helpers.stage(), mark.x, mark.y) == red
}

test "the mark is drawn where it's aimed at, once the browser has zoomed to 200%" {
  set_time_limit(2m)
  expect shows_mark_after_change((640, 480, 1.0), (320, 240, 2.0))
}

test "the drawing fits the window, whichever window came before" {
  set_time_limit(3m)
  windows = [(640, 480, 1.0), (640, 480, 1.5), (320, 240, 3.0)]
  (first, step) = (each(0..3), each(1, 2))
  expect shows_mark_after_change(windows[first], windows[(first + step) % 3])
}
