// Which buildings a painting shows, as it's read back from the page.
import test_tabs { BrowserTab, becomes_true, css, open_tab, wait }
import ./album/painting { Painting }
import ./area { Area }
import ./chance { Dice }
import ./helpers {
  Hung, copy_link, jump_well, link_to, ms_to_cue, open_album, open_game, stage, text_of,
  well_jumped,
}
import ./ink/brush { Brush }
import ./ink/miniature { Miniature }
import ./ink/repainting
import ./ink/rooftop
import ./ink/strokes
import ./land/landscape { Landscape }
import ./land/villages { Building, Village }
import ./point { Point, ease }

with test_tabs

const town = "pagoda cottage hall cottage cottage hall cottage pavilion"
const hamlet = "cottage cottage cottage pavilion cottage cottage cottage cottage"
const monastery = "hall pavilion pagoda hall hall pavilion pagoda pavilion"
const boats = "boat boat boat"

// The thickest place on each of a building's darkest lines, from its foot. A dry line has gaps.
fn landmarks(building: Building, size: F64, take loaded: Brush) -> List<Point> {
  rooftop.paint(edit loaded, building, size)
  loaded.dabs.filter(dab => dab.tone >= 0.75).filter_map(dab => {
    line = dab.shapes[0]
    crossings = List.filled_by(line.size / 2, i => (line[i], line[line.size - 1 - i]))
    (left, right) = try crossings.max_by(it => (it.0 - it.1).length())
    left.toward(right, 0.5)
  })
}

fn frame_of(made: Painting) -> Area {
  repainting.repaint(made, _ => {}, () => {}).frame
}

// Names each rooftop by whichever building's lines are darkest there on the canvas.
fn rooftops_seen(tab: BrowserTab, made: Painting) -> Text {
  (hung, land) = (Hung(tab, frame_of(made)), Landscape(made.seed))
  var seen = List<Text>()
  for beat in 21..min(made.strokes.size, 32) {
    :rooftop(_, size) = land.motif(beat) else panic("stroke {beat + 1} isn't a rooftop")
    foot = Point.from_spot(made.strokes[beat].spot)
    load = ease(F64(made.strokes[beat].clearance), 250.0, 720.0)
    loaded = Brush { dice: Dice(made.seed, beat + 1), load }
    reds = Building.all.map(building => {
      places = landmarks(building, size, loaded)
      places.sum(place => Int(hung.color_on(foot + place).r)) / places.size
    })

    seen.push(Building.all.min_by(building => reds[Int(building)])?.name else "")
  }

  seen.join(" ")
}

// The page made this while every landscape had the town. It's 32 strokes on Wild Goose Lake.
const old_code =
  "AAAACQAXm58d7Rc-ACnBFyaxGz4AOT2JJdnjPgA_-Q0xOj8-AC_g5Tdd7z4AH01PO8AbPgAO9dczF6s-ABCSwUpI3z"
    + "4ABlrdS5wLPgAJK8VIb8M-AAyq30Yyoz4AEL9zTCZDPgATW1FLjLc-ABd3DU2Puz4AHlmjO80_PgAgGBE4XSM-ACI7"
    + "jTbVnz4AJK61O7SfPgAtYUMzRa8-AC7EqzIlhz4AMhDtMz_7PgA2W_k8qFc-ADPxI0AJWz4AMSQbPferPgAt5ddCXD"
    + "8-ACur0T-Qzz4AKMDZRBX7PgAl0TdChr8-ACL0D0YKiz4AKzdHTfizPgAyHF1LQTM-ADqfl0nPHz4.dbac3913"

fn old_painting() -> Painting {
  Painting.from_code(old_code) else panic("an old code is refused")
}

test "an old painting has the very ink that it had" {
  var count = 0, total = 0.0
  _ = repainting.repaint(
    old_painting(),
    dab => {
      count += 1
      total += dab.shapes.sum(shape => shape.sum(corner => corner.x + corner.y))
    },
    () => {},
  )

  expect count == 1936 and total.is_near(454_486_871.0, 1.0)
}

fn expect_street_everywhere(link: Str, made: Painting, street: Str) {
  tab = open_tab(link)
  tab.set_frame_rate(4)
  expect rooftops_seen(tab, made) == "{street} {boats}"

  tab.click("Keep")
  tab.click("Album")
  tab.click(css(".framed"))
  expect rooftops_seen(tab, made) == "{street} {boats}" and copy_link(tab) == link

  tab.click("Watch it painted")
  wait(7600ms)
  expect tab.is_visible("Stop") and rooftops_seen(tab, made).starts_with(street)
}

test "an old painting keeps its town in a link, in the album and as it's watched" {
  set_time_limit(3m)
  expect_street_everywhere("/#painting={old_code}", old_painting(), town)
}

test "a hamlet or a monastery is kept in the same way" {
  set_time_limit(3m)
  (village, street) = each((Village.hamlet, hamlet), (Village.monastery, monastery))
  made = Painting { ..old_painting(), village }
  expect_street_everywhere(link_to(made), made, street)
}

// Waits for the ending, and returns its painting. A small window is quicker to jump in.
fn ending_of(tab: BrowserTab) -> Painting {
  wait(4s)
  tab.resize(1280, 800)
  Painting.from_code(copy_link(tab).cut('=').1 else "") else panic("the link can't be read")
}

test "a run paints the village that its landscape's name calls for" {
  set_time_limit(5m)
  (seed, jumps, title, contents, rooftops) = each(
    (7, 32, "Drifting Cloud over Lost Sandal River", " and 11 rooftops", "{monastery} {boats}"),
    (17, 24, "Last Light over Lost Sandal Gorge", " and 3 rooftops", "hall pavilion pagoda"),
    (
      512,
      45,
      "Early Spring over Long Rope Lake",
      ", 11 rooftops and 13 flights of birds",
      "{town} {boats}",
    ),
  )

  tab = open_game(landscape: seed, width: 240, height: 160)
  jump_well(tab, jumps)
  made = ending_of(tab)
  expect text_of(tab, "h2, .contents") == "{title} | 8 mountains, 13 pines{contents}"
  expect rooftops_seen(tab, made) == rooftops
}

test "jumping an old painting's landscape paints its hamlet, and so does jumping again" {
  set_time_limit(5m)
  tab = open_album([old_painting()])
  tab.click(css(".framed"))
  for (button, jumps, rooftops) in [
    ("Jump this landscape", 32, "{hamlet} {boats}"),
    ("Jump again", 22, "cottage"),
  ] {
    tab.click(button)
    tab.resize(240, 160)
    wait(400ms)
    jump_well(tab, jumps)
    expect rooftops_seen(tab, ending_of(tab)) == rooftops
  }

  tab.reload()
  tab.click("Album")
  tab.click(css("li:nth-child(2) .framed"))
  expect text_of(tab, "h2, .contents")
    == "Clearing Rain over Wild Goose Lake | 8 mountains, 13 pines and 11 rooftops"
  expect rooftops_seen(tab, well_jumped(9, 32)) == "{hamlet} {boats}"

  tab.visit("/#album/1")
  expect rooftops_seen(tab, old_painting()) == "{town} {boats}"
}

test "a late spring that misses the mark paints the same building, dry and on its bank" {
  set_time_limit(5m)
  tab = open_game(landscape: 7, width: 240, height: 160)
  jump_well(tab, 23)
  wait(160ms)
  tab.finger_down(stage(), 20.0, 100.0)
  tab.finger_up()
  wait(1ms * (ms_to_cue(24) - ms_to_cue(23) - 160))
  tab.press("space")
  wait(700ms)

  made = ending_of(tab)
  late = made.strokes[23]
  expect strokes.finish(late.clearance) == :dry and not late.is_on_mark
  expect rooftops_seen(tab, made) == "hall pavilion pagoda hall"

  // It's far from any other ink, and bare paper's red is 248.
  beneath = Point.from_spot(late.spot) + Point(0.0, 10.0)
  expect Hung(tab, frame_of(made)).color_on(beneath).r < 235
}

test "an old link is in the album if a new run has made the same picture, and not otherwise" {
  set_time_limit(2m)
  (seed, count, said) = each((9, 21, "In your album"), (9, 22, "Keep"), (512, 22, "In your album"))
  mine = well_jumped(seed, count)
  tab = open_album([mine])
  tab.visit(link_to(Painting { ..mine, village: :town }))
  expect text_of(tab, "footer button:last-child") == said
}

test "the album shows an old town beside the same landscape's new hamlet" {
  set_time_limit(2m)
  paintings = [old_painting(), well_jumped(9, 32)]
  smalls = paintings.map(made => Miniature(made))
  tab = open_album(paintings)
  expect becomes_true(2s, () => tab.count(css("li canvas")) == 2)

  // This is the pixel that the town darkens most, and the hamlet doesn't.
  pixels = List.filled_by(smalls[0].ink.size, pixel => pixel)
  at = pixels.max_by(it => Int(smalls[0].ink[it]) - smalls[1].ink[it]) else panic("it has pixels")
  expect Int(smalls[0].ink[at]) - smalls[1].ink[at] > 150
  for i, small in smalls {
    canvas = css("li:nth-child({2 - i}) canvas")
    scale = tab.bounding_box(canvas).width / F64(small.width)
    place = Point(F64(at % small.width) + 0.5, F64(at / small.width) + 0.5) * scale
    red = F64(tab.color_at(canvas, place.x, place.y).r)
    expect red.is_near(248.0 - 228.0 * F64(small.ink[at]) / 255.0, 2.0)
  }
}
