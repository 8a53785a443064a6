import test_tabs { BrowserTab, css, wait }
import ./canvas_model { bare_paper, red_at }
import ./helpers {
  Hung, expect_all_in_view, first_mark, jump_well, open_game, open_large, paint_one_mountain,
  save_picture, stage, text_of,
}
import ./ink/brush { Dab }
import ./ink/framing
import ./ink/sealing
import ./ink/strokes
import ./land/landscape { Landscape, Seed }
import ./png_reader { Picture }
import ./point { Point, spread }
import ./rules/game { Stroke }
import ./scene/poses { sprawl, sprawl_angle }

with test_tabs

// A model of a painting, with the ink of each stroke.
data Model { inks: List<Ink>, seal: Point, frame: Area }
data Ink { dabs: List<Dab>, bounds: Area }

// The painting that strokes of these clearances make on a landscape's marks.
fn Model.new(clearances: [Int], seed: Seed = 2) -> Model {
  land = Landscape(seed)
  var inks = List<Ink>(), inked = area.nothing
  for beat, clearance in clearances {
    stroke = Stroke { spot: land.route().stop(beat), clearance, is_on_mark: true }
    var ink = Ink { dabs: strokes.dabs(land, beat, stroke), bounds: area.nothing }
    for dab in ink.dabs { ink.bounds = framing.with_dab(ink.bounds, dab) }
    inked = inked.including(ink.bounds.from).including(ink.bounds.to)
    inks.push(ink)
  }

  frame = framing.frame(inked)
  Model { inks, seal: sealing.place(inks.flat_map(ink => ink.dabs), frame), frame }
}

// Reads the picture back, and compares it with the model.
fn expect_painting(tab: BrowserTab, clearances: [Int]) {
  Model { inks, seal, frame } = Model(clearances)
  dabs = inks.flat_map(ink => ink.dabs)
  hung = Hung(tab, frame)
  border = hung.color_on(seal + Point(74.0, 0.0))
  expect border.r > border.g + 80

  var inky_places = 0
  for cell in 0..336 {
    share = Point((F64(cell % 24) + 0.5) / 24.0, (F64(cell / 24) + 0.5) / 14.0)
    place = frame.from + Point(frame.size().x * share.x, frame.size().y * share.y)
    red = red_at(dabs, place)

    // The model knows nothing of the seal, or of how a canvas blends the pixels along an edge.
    nearby = Area.around(place, Point(3.0, 3.0)).corners()
    if (place - seal).length() < 115.0 or nearby.any(it => not red_at(dabs, it).is_near(red, 5.0)) {
      continue
    }

    expect F64(hung.color_on(place).r).is_near(red, 14.0)
    if red < 215.0 { inky_places += 1 }
  }

  expect inky_places >= 8
}

test "the painting has exactly the strokes that were made, and a new run has none of them" {
  set_time_limit(2m)
  tab = open_game()
  for pause in [1700ms, 1000ms, 6s] {
    tab.press("space")
    wait(pause)
  }

  expect text_of(tab, ".contents, .craft") == "3 mountains | 3 strokes: 2 full, 3 on the mark"
  expect_painting(tab, [830, 170, 830])

  tab.click("Jump again")
  expect text_of(tab, ".count") == "0 strokes"
  tab.press("space")
  wait(6s)
  expect_painting(tab, [830])
}

test "presses after a trip change nothing, and don't skip the painting" {
  set_time_limit(2m)
  tab = open_game()
  tab.point_at(stage(), first_mark().x + 200.0, first_mark().y)
  tab.pointer_down()
  tab.pointer_up()
  wait(1900ms)
  expect text_of(tab, ".hint") == "Caught by the rope!"
  tab.press("space")
  wait(1500ms)
  tab.click(stage())
  tab.key_down("space")
  expect not tab.is_visible("Jump again")
  wait(2500ms)
  tab.key_repeat("space")
  tab.key_up("space")
  expect text_of(tab, ".contents, .craft") == "1 mountain | 1 stroke: 1 full, 0 on the mark"

  tab.press("space")
  expect text_of(tab, ".count") == "0 strokes"
}

test "the signature is the outline of the sprawled jumper" {
  set_time_limit(2m)
  tab = open_game()
  paint_one_mountain(tab)
  model = Model([830])
  hung = Hung(tab, model.frame)
  for limb in [sprawl.arms.0, sprawl.arms.1, sprawl.legs.0, sprawl.legs.1] {
    past_tip = limb.tip + Point.at_angle((limb.tip - limb.joint).angle()) * 7.0
    for (part, is_outline) in [(limb.joint, false), (limb.tip, false), (past_tip, true)] {
      color = hung.color_on(model.seal + (part - poses.pivot).turned(sprawl_angle))
      expect (color.r > color.g + 40) == is_outline
    }
  }
}

test "the saved picture is the painting on the wall" {
  set_time_limit(2m)
  tab = open_game()
  paint_one_mountain(tab)
  saved = Picture.from_png(save_picture(tab).body)
  expect tab.attribute(css("#painting"), "width") == "{saved.width}"
  expect tab.attribute(css("#painting"), "height") == "{saved.height}"

  scale = tab.bounding_box(css("#painting")).width / F64(saved.width)
  var inky_places = 0
  for y in 30..saved.height by 90 {
    for x in 30..saved.width by 90 {
      shown = tab.color_at(css("#painting"), (F64(x) + 0.5) * scale, (F64(y) + 0.5) * scale)
      expect saved.red(x, y) == shown.r and saved.green(x, y) == shown.g and shown.a == 255
      if shown.r < 215 { inky_places += 1 }
    }
  }

  expect inky_places >= 8
}

// The smallest box round the picture's red pixels.
fn bounds_of_red(saved: Picture) -> Area {
  var red = area.nothing
  for y in 0..saved.height {
    for x in 0..saved.width {
      if saved.red(x, y) > saved.green(x, y) + 12 { red = red.including(Point(F64(x), F64(y))) }
    }
  }

  red
}

// A seal's border is 156 units across, which is 187 pixels.
fn is_one_seal(red: Area) -> Bool { (red.size() - Point(187.0, 187.0)).length() < 3.0 }

test "after one jump, the whole seal is on bare paper in a corner, and nothing else is red" {
  set_time_limit(2m)
  tab = open_large()
  paint_one_mountain(tab)
  saved = Picture.from_png(save_picture(tab).body)
  red = bounds_of_red(saved)
  expect is_one_seal(red) and (red.from - Point(50.0, 50.0)).length() < 2.0

  // Ink is gray, and the seal's own red is 199.
  for y in 40..250 {
    for x in 40..250 {
      expect saved.red(x, y) > (if saved.red(x, y) > saved.green(x, y) + 12 { 195 } else { 225 })
    }
  }

  frame = Model([830], seed: 7).frame
  hung = Hung(tab, frame)
  var shown = area.nothing
  for down in 6..940 by 40 {
    for across in 6..1400 by 40 {
      offset = Point(F64(across), F64(down))
      color = hung.color_on(frame.from + offset)
      if color.r > color.g + 12 { shown = shown.including(offset) }
    }
  }

  expect shown == Area { from: Point(46.0, 46.0), to: Point(166.0, 166.0) }
}

// The darkest and the palest red within a pixel of a place. The canvas blends them.
fn Model.reds_near(self, place: Point, without: Int? = none) -> (F64, F64) {
  places = [place] + Area.around(place, Point(1.7, 1.7)).corners()
  reds = places
    .map(near => {
      var red = bare_paper
      for beat, ink in @inks {
        is_in_bounds = ink.bounds.including(near) == ink.bounds
        if is_in_bounds and without != beat { red = red_at(ink.dabs, near, under: red) }
      }

      red
    })
    .sorted()

  (reds[0], reds[reds.size - 1])
}

// A place that would be plainly paler if this stroke were missing.
fn Model.telling_place(self, beat: Int) -> Point {
  for dab in @inks[beat].dabs.sorted_by(dab => (-1000.0 * dab.tone).to_int_clamped(-1000, 0)) {
    shape = dab.shapes[0]
    middle = Point(shape.sum(it => it.x), shape.sum(it => it.y)) / F64(shape.size)
    for place in [middle, shape[shape.size / 4].toward(shape[shape.size * 3 / 4], 0.5)] {
      if @reds_near(place, without: beat).0 > @reds_near(place).1 + 20.0 { return place }
    }
  }

  panic("stroke {beat} doesn't show")
}

fn Model.pixel_at(self, saved: Picture, place: Point) -> (Int, Int) {
  pixel = (place - @frame.from) * (F64(saved.width) / @frame.size().x)
  (pixel.x.to_int_clamped(0, saved.width - 1), pixel.y.to_int_clamped(0, saved.height - 1))
}

fn Model.expect_shown(self, saved: Picture, place: Point) {
  (x, y) = @pixel_at(saved, place)
  is_seal = (place - @seal).length() < 115.0 and saved.red(x, y) > saved.green(x, y) + 8
  (darkest, palest) = @reds_near(place)
  expect is_seal or darkest - 14.0 <= F64(saved.red(x, y)) <= palest + 14.0
}

test "every stroke of a run to the fastest tempo is in the saved picture, and no other ink" {
  set_time_limit(10m)
  tab = open_game()
  tab.resize(240, 160)  // A small window is quicker to draw.
  jump_well(tab, 118)
  wait(4s)
  tab.resize(800, 600)
  expect text_of(tab, ".contents") == "8 mountains, 13 pines, 11 rooftops and 86 flights of birds"
  expect text_of(tab, ".craft") == "118 strokes: 118 full, 118 on the mark"

  (model, saved) = (Model(List.filled(118, 830)), Picture.from_png(save_picture(tab).body))
  size = model.frame.size()
  expect (Point(F64(saved.width), F64(saved.height)) - size * 1.2).length() < 1.0
  expect is_one_seal(bounds_of_red(saved))
  for beat in 0..118 { model.expect_shown(saved, model.telling_place(beat)) }
  for down in spread(30) {
    for across in spread(50) {
      model.expect_shown(saved, model.frame.from + Point(size.x * across, size.y * down))
    }
  }
}

test "every building has ground beneath it, which a run that ends before the village hasn't" {
  set_time_limit(5m)
  (jumps, label) = each(
    (21, "8 mountains and 13 pines"),
    (45, "8 mountains, 13 pines, 11 rooftops and 13 flights of birds"),
  )

  tab = open_game(landscape: 512, width: 240, height: 160)
  jump_well(tab, jumps)
  wait(4s)
  tab.resize(1280, 800)
  expect text_of(tab, ".contents") == label

  (model, saved) =
    (Model(List.filled(jumps, 830), seed: 512), Picture.from_png(save_picture(tab).body))
  for spot in Landscape(512).route().opening[21..29] {
    beneath = Point.from_spot(spot) + Point(0.0, 10.0)
    model.expect_shown(saved, beneath)
    (x, y) = model.pixel_at(saved, beneath)
    expect if jumps == 45 { saved.red(x, y) < 220 } else { saved.red(x, y) > 230 }
  }
}

test "the longest run is kept, and a shorter one doesn't replace it" {
  set_time_limit(2m)
  (before, after, said) = each(("0", "1", "1 stroke"), ("12", "12", "12 strokes"))
  tab = open_game()
  tab.store(:local, "longest-run", before)
  paint_one_mountain(tab)
  expect text_of(tab, ".best") == "Your longest run: {said}"
  expect tab.stored(:local, "longest-run") == after
}

test "the painting fits a phone, can be saved, and gives way to a new landscape" {
  set_time_limit(2m)
  tab = open_game()
  paint_one_mountain(tab)
  for (width, height) in [(360, 640), (740, 360)] {
    tab.resize(width, height)
    expect_all_in_view(tab, width, height)
  }

  file = save_picture(tab)
  expect file.name == "Clearing Rain over Wild Goose Lake.png"
  expect file.body[1..4] == "PNG".bytes

  tab.click("New landscape")
  expect tab.address() != "/?landscape=2" and text_of(tab, ".count") == "0 strokes"
}
