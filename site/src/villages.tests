// Which buildings a painting shows, as it's read back from the page.
import test_tabs { BrowserTab, css, open_tab, wait }
import ./album/painting { Painting }
import ./chance { Dice }
import ./helpers { copy_link, link_to }
import ./ink/brush { Brush }
import ./ink/repainting
import ./ink/rooftop
import ./land/landscape { Landscape }
import ./land/villages { Building, Village }
import ./point { Point }

with test_tabs

const town = "pagoda cottage hall cottage cottage hall cottage pavilion"
const hamlet = "cottage cottage cottage pavilion cottage cottage cottage cottage"
const monastery = "hall pavilion pagoda hall hall pavilion pagoda pavilion"
const boats = "boat boat boat"

// Places on a building's darkest lines, from its foot. The dice say which way a boat faces.
fn landmarks(building: Building, size: F64, dice: Dice) -> List<Point> {
  var loaded = Brush { dice, load: 1.0 }
  rooftop.paint(edit loaded, building, size)
  lines = loaded.dabs.filter(dab => dab.tone >= 0.8).map(dab => dab.shapes[0])
  lines.map(line => line[line.size / 4].toward(line[line.size - 1 - line.size / 4], 0.5))
}

// Names each rooftop by whichever building's lines are darkest there on the canvas.
fn rooftops_seen(tab: BrowserTab, made: Painting) -> Text {
  (canvas, land) = (css(".picture canvas:last-child"), Landscape(made.seed))
  frame = repainting.repaint(made, _ => {}, () => {}).frame
  scale = tab.bounding_box(canvas).width / frame.size().x
  var seen = List<Text>()
  for beat in 21..min(made.strokes.size, 32) {
    :rooftop(_, size) = land.motif(beat) else panic("stroke {beat + 1} isn't a rooftop")
    foot = Point.from_spot(made.strokes[beat].spot) - frame.from
    reds = Building.all.map(building => {
      pixels =
        landmarks(building, size, Dice(made.seed, beat + 1)).map(place => (foot + place) * scale)
      pixels.sum(pixel => Int(tab.color_at(canvas, pixel.x, pixel.y).r)) / pixels.size
    })

    seen.push(Building.all.min_by(building => reds[Int(building)])?.name else "")
  }

  seen.join(" ")
}

// The page made this while every landscape had the town. It's 32 strokes on Wild Goose Lake.
const old_code =
  "AAAACQAXm58d7Rc-ACnBFyaxGz4AOT2JJdnjPgA_-Q0xOj8-AC_g5Tdd7z4AH01PO8AbPgAO9dczF6s-ABCSwUpI3z"
    + "4ABlrdS5wLPgAJK8VIb8M-AAyq30Yyoz4AEL9zTCZDPgATW1FLjLc-ABd3DU2Puz4AHlmjO80_PgAgGBE4XSM-ACI7"
    + "jTbVnz4AJK61O7SfPgAtYUMzRa8-AC7EqzIlhz4AMhDtMz_7PgA2W_k8qFc-ADPxI0AJWz4AMSQbPferPgAt5ddCXD"
    + "8-ACur0T-Qzz4AKMDZRBX7PgAl0TdChr8-ACL0D0YKiz4AKzdHTfizPgAyHF1LQTM-ADqfl0nPHz4.dbac3913"

fn old_painting() -> Painting {
  Painting.from_code(old_code) else panic("an old code is refused")
}

test "an old painting has the very ink that it had" {
  var count = 0, total = 0.0
  _ = repainting.repaint(
    old_painting(),
    dab => {
      count += 1
      total += dab.shapes.sum(shape => shape.sum(corner => corner.x + corner.y))
    },
    () => {},
  )

  expect count == 1936 and total.is_near(454_486_871.0, 1.0)
}

fn expect_street_everywhere(link: Str, made: Painting, street: Str) {
  tab = open_tab(link)
  tab.set_frame_rate(4)
  expect rooftops_seen(tab, made) == "{street} {boats}"

  tab.click("Keep")
  tab.click("Album")
  tab.click(css(".framed"))
  expect rooftops_seen(tab, made) == "{street} {boats}" and copy_link(tab) == link

  tab.click("Watch it painted")
  wait(7600ms)
  expect tab.is_visible("Stop") and rooftops_seen(tab, made).starts_with(street)
}

test "an old painting keeps its town in a link, in the album and as it's watched" {
  set_time_limit(3m)
  expect_street_everywhere("/#painting={old_code}", old_painting(), town)
}

test "a hamlet or a monastery is kept in the same way" {
  set_time_limit(3m)
  (village, street) = each((Village.hamlet, hamlet), (Village.monastery, monastery))
  made = Painting { ..old_painting(), village }
  expect_street_everywhere(link_to(made), made, street)
}
