// The picture that a seed has in mind. It says what each rope will paint, and where its mark goes,
// but the stroke itself goes wherever the jumper lands.
import math { pi, tau }
import ../chance { Dice }
import ../point { Point, mix, spread, units }
import ../rules/game { Game, Route }
import ../rules/spot
import ../rules/tempo
import ./layouts { Layout }
import ./ridge { Ridge }
import ./villages { Building, Village }

pub const last_seed = 99_999
pub type Seed = Int where 1 <= it <= last_seed

pub type Motif =
  | mountain(Ridge)
  | pine(height: F64)
  | rooftop(building: Building, width: F64)
  | birds

pub type Landscape {
  pub readonly seed: Seed,
  pub readonly title: Text,
  pub readonly village: Village,
  places: List<Point> = [],
  motifs: List<Motif> = [],
}

const planned_beats = 180
const circuit_beats = 60

const moods: List<Text> = [
  "Morning Mist", "Clearing Rain", "Autumn Wind", "First Frost", "Evening Bells", "Early Spring",
  "Drifting Cloud", "Last Light",
]

// A seed picks a name by its place in this table.
table Name       | words: Str       | village: Village {
  heron          | "Heron"          | :hamlet
  skipping_stone | "Skipping Stone" | :hamlet
  two_sisters    | "Two Sisters"    | :town
  cold_moon      | "Cold Moon"      | :monastery
  hermits        | "Hermit’s"       | :monastery
  long_rope      | "Long Rope"      | :town
  wild_goose     | "Wild Goose"     | :hamlet
  plum_blossom   | "Plum Blossom"   | :town
  lost_sandal    | "Lost Sandal"    | :monastery
}

// The name decides the village, unless a finished painting gives the one that it was made with.
pub fn Landscape.new(seed: Seed, village: Village? = none) -> Landscape {
  var dice = Dice(seed, 0)
  layout = dice.pick(layouts.all)
  is_mirrored = dice.side() < 0.0
  chosen = if is_mirrored { layout.mirrored() } else { layout }
  (mood, name) = (dice.pick(moods), dice.pick(Name.all))
  title = "{mood} over {name.words} {chosen.name}"
  var land = Landscape { seed, title, village: village else name.village }
  land.raise_mountains(chosen, edit dice)
  land.plant_pines(chosen, edit dice)
  land.build_village(chosen, edit dice)
  land.loose_birds(chosen, edit dice)
  land
}

pub fn Landscape.motif(self, beat: Int) -> Motif { @motifs.get(beat) else :birds }

// Once the plan runs out, the marks go back and forth along the end of the birds' path.
pub fn Landscape.route(self) -> Route {
  opening = @places.map(place => place.nearest_spot())
  ending = opening[opening.size - circuit_beats..]
  Route { circuit: ending.reversed()[1..] + ending[1..], opening }
}

pub fn Landscape.new_game(self) -> Game {
  peak = @places[0]
  inward = (units(spot.field_width) / 2.0 - peak.x).sign()
  Game(@route(), (peak + Point(inward * 130.0, -230.0)).nearest_spot())
}

fn Landscape.add(edit self, place: Point, take motif: Motif) {
  @places.push(place)
  @motifs.push(motif)
}

fn nudge(edit dice: Dice) -> Point { Point(dice.wobble(18.0), dice.wobble(18.0)) }

fn Landscape.raise_mountains(edit self, layout: Layout, edit dice: Dice) {
  roundness = layout.roundness + dice.wobble(0.1)
  for massif in layout.mountains {
    width = massif.width * dice.between(0.92, 1.08)
    height = massif.height * dice.between(0.88, 1.1)
    shape = Ridge(width, height, massif.nearness, roundness, edit dice)
    @add(massif.place + nudge(edit dice), :mountain(shape))
  }
}

fn Landscape.plant_pines(edit self, layout: Layout, edit dice: Dice) {
  for grove in layout.groves {
    :mountain(hill) = @motif(grove.mountain) else panic("a grove has to be on a mountain")
    middle = @places[grove.mountain]
    for i, share in spread(grove.count) {
      crest = hill.crest(mix(grove.from, grove.to, share) + dice.wobble(0.05))
      root = middle + crest + Point(0.0, grove.height * dice.between(0.03, 0.14))

      // Tall trees and short ones take turns, so that their crowns don't crowd each other.
      growth = if i % 2 == 0 { dice.between(0.9, 1.2) } else { dice.between(0.55, 0.8) }
      @add(root, :pine(grove.height * growth))
    }
  }
}

fn Landscape.build_village(edit self, layout: Layout, edit dice: Dice) {
  buildings = @village.buildings()
  for i, share in spread(buildings.size) {
    side_of_street = Point(0.0, if i % 2 == 0 { -26.0 } else { 26.0 })
    place = layout.street.0.toward(layout.street.1, share) + side_of_street + nudge(edit dice) * 0.7
    @add(place, :rooftop(buildings[i], dice.between(88.0, 112.0)))
  }

  for share in spread(3) {
    place = layout.moorings.0.toward(layout.moorings.1, share) + nudge(edit dice)
    @add(place, :rooftop(:boat, dice.between(85.0, 125.0)))
  }
}

// The birds rise from the last boat, and wheel about the sky. They turn gradually, so that a
// player can guess where the next mark will be.
fn Landscape.loose_birds(edit self, layout: Layout, edit dice: Dice) {
  var place = @places[@places.size - 1], goal = somewhere_in(layout.sky, edit dice)
  var heading = (layout.moorings.1 - layout.moorings.0).angle()
  for beat in @places.size..planned_beats {
    step = units(tempo.reach(beat)) * 0.62
    if (goal - place).length() < step * 1.6 { goal = somewhere_in(layout.sky, edit dice) }
    heading += (((goal - place).angle() - heading + pi).floor_mod(tau) - pi).clamp(-0.85, 0.85)
    place = Point.from_spot((place + Point.at_angle(heading) * step).nearest_spot())
    @add(place, :birds)
  }
}

fn somewhere_in(corners: (Point, Point), edit dice: Dice) -> Point {
  Point(dice.between(corners.0.x, corners.1.x), dice.between(corners.0.y, corners.1.y))
}
