// The compositions that a seed chooses from, and then varies. Each begins with its grandest peak,
// and sets lesser and paler ones beside it, so that the picture is balanced wherever a run ends.
import ../point { Point, units }
import ../rules/spot { field_width }

pub data Massif { place: Point, width: F64, height: F64, nearness: F64 }

// Pines along the crest of one of the layout's mountains.
pub data Grove { mountain: Int, from: F64, to: F64, count: Size, height: F64 }

pub data Layout {
  name: Text,
  roundness: F64,
  mountains: List<Massif>,
  groves: List<Grove>,
  // The two ends of the village, and of the line of boats.
  street: (Point, Point),
  moorings: (Point, Point),
  // Opposite corners of the open sky.
  sky: (Point, Point),
}

pub fn Layout.mirrored(self) -> Layout {
  Layout {
    ..self,
    mountains: @mountains.map(it => Massif { ..it, place: mirror(it.place) }),
    groves: @groves.map(it => Grove { ..it, from: -it.from, to: -it.to }),
    street: (mirror(@street.0), mirror(@street.1)),
    moorings: (mirror(@moorings.0), mirror(@moorings.1)),
    sky: (mirror(@sky.0), mirror(@sky.1)),
  }
}

fn mirror(place: Point) -> Point { Point(units(field_width) - place.x, place.y) }

fn massif(x: F64, y: F64, width: F64, height: F64, nearness: F64) -> Massif {
  Massif { place: Point(x, y), width, height, nearness }
}

pub const all: List<Layout> = [lake, gorge, river]

const lake = Layout {
  name: "Lake",
  roundness: 0.35,
  mountains: [
    massif(780.0, 500.0, 1550.0, 740.0, 0.9),
    massif(1360.0, 640.0, 1150.0, 440.0, 0.55),
    massif(1860.0, 610.0, 1250.0, 320.0, 0.15),
    massif(2080.0, 820.0, 760.0, 170.0, 0.4),
    massif(1560.0, 900.0, 760.0, 170.0, 0.62),
    massif(1020.0, 975.0, 700.0, 200.0, 0.7),
    massif(500.0, 830.0, 1050.0, 300.0, 0.4),
    massif(560.0, 1208.0, 1100.0, 190.0, 1.0),
  ],
  groves: [
    Grove { mountain: 7, from: -0.6, to: 0.4, count: 6, height: 260.0 },
    Grove { mountain: 5, from: -0.1, to: 0.5, count: 4, height: 125.0 },
    Grove { mountain: 4, from: -0.25, to: 0.15, count: 3, height: 95.0 },
  ],
  street: (Point(1790.0, 1010.0), Point(1150.0, 1130.0)),
  moorings: (Point(1400.0, 1280.0), Point(1920.0, 1200.0)),
  sky: (Point(1250.0, 120.0), Point(2250.0, 380.0)),
}

const gorge = Layout {
  name: "Gorge",
  roundness: 0.1,
  mountains: [
    massif(620.0, 500.0, 1400.0, 800.0, 0.9),
    massif(1220.0, 620.0, 1250.0, 360.0, 0.15),
    massif(1810.0, 560.0, 1250.0, 580.0, 0.65),
    massif(2080.0, 830.0, 800.0, 260.0, 0.35),
    massif(1530.0, 960.0, 700.0, 180.0, 0.58),
    massif(1000.0, 900.0, 800.0, 190.0, 0.65),
    massif(1440.0, 1280.0, 480.0, 90.0, 0.85),
    massif(1930.0, 1200.0, 1000.0, 220.0, 1.0),
  ],
  groves: [
    Grove { mountain: 7, from: 0.6, to: -0.4, count: 6, height: 250.0 },
    Grove { mountain: 4, from: 0.1, to: -0.45, count: 4, height: 110.0 },
    Grove { mountain: 5, from: 0.1, to: -0.27, count: 3, height: 115.0 },
  ],
  street: (Point(1150.0, 1100.0), Point(470.0, 1060.0)),
  moorings: (Point(330.0, 1200.0), Point(850.0, 1290.0)),
  sky: (Point(950.0, 90.0), Point(1750.0, 360.0)),
}

const river = Layout {
  name: "River",
  roundness: 0.9,
  mountains: [
    massif(1420.0, 490.0, 1350.0, 760.0, 0.9),
    massif(880.0, 640.0, 1000.0, 470.0, 0.5),
    massif(400.0, 670.0, 950.0, 300.0, 0.15),
    massif(960.0, 930.0, 680.0, 170.0, 0.6),
    massif(1480.0, 980.0, 680.0, 190.0, 0.7),
    massif(2010.0, 560.0, 950.0, 400.0, 0.2),
    massif(2070.0, 800.0, 800.0, 330.0, 0.45),
    massif(1880.0, 1220.0, 1050.0, 190.0, 1.0),
  ],
  groves: [
    Grove { mountain: 7, from: 0.6, to: -0.35, count: 6, height: 250.0 },
    Grove { mountain: 4, from: 0.15, to: -0.45, count: 4, height: 120.0 },
    Grove { mountain: 3, from: 0.3, to: -0.1, count: 3, height: 100.0 },
  ],
  street: (Point(660.0, 1020.0), Point(1290.0, 1150.0)),
  moorings: (Point(1040.0, 1290.0), Point(520.0, 1210.0)),
  sky: (Point(150.0, 110.0), Point(1050.0, 380.0)),
}
