// The streets that a landscape can have.

pub type Building = pagoda | hall | cottage | pavilion | boat

// A painting's code holds its village's place in this list, so the order mustn't change, and nor
// may a village's buildings. Every landscape once had the town, and the codes from then hold a 0.
pub type Village = town | hamlet | monastery

// These are in the order that they're painted.
pub fn Village.buildings(self) -> List<Building> {
  match self {
    :town => [:pagoda, :cottage, :hall, :cottage, :cottage, :hall, :cottage, :pavilion]
    :hamlet => [:cottage, :cottage, :cottage, :pavilion, :cottage, :cottage, :cottage, :cottage]
    :monastery => [:hall, :pavilion, :pagoda, :hall, :hall, :pavilion, :pagoda, :pavilion]
  }
}
