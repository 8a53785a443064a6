import ../rules/tempo { Subject }

table subject_of(motif: Motif) -> Subject {
  :mountain(_)   => :mountain
  :pine(_)       => :pine
  :rooftop(_, _) => :rooftop
  :birds         => :birds
}

test "each rope paints the subject of its tempo" (seed: Seed) {
  land = Landscape(seed)
  for beat in 0..200 {
    expect subject_of(land.motif(beat)) == tempo.subject_at(beat)
  }
}

// Otherwise the game would move a mark nearer, and a pine could be left in the air.
fn expect_stops_within_reach(seed: Seed) {
  land = Landscape(seed)
  route = land.route()
  expect land.new_game().mark == route.stop(0)
  for beat in 1..500 {
    expect route.stop(beat - 1).distance_to(route.stop(beat)) <= tempo.reach(beat)
  }
}

// Only a few seeds in 100,000 come near the limit, so this tries them all.
test "someone who lands on every mark paints the picture as it was planned" {
  set_time_limit(5m)
  for seed in 1..=last_seed { expect_stops_within_reach(seed) }
}

test "a seed always gives the same landscape, and the next seed gives another" {
  seed = each(1..20)
  expect Landscape(seed) == Landscape(seed)
  expect Landscape(seed).route() != Landscape(seed + 1).route()
}

test "a village changes nothing of a landscape but its eight buildings" (
  seed: Seed,
  village: Village,
) {
  (land, with_town) = (Landscape(seed, village: village), Landscape(seed, village: :town))
  expect land.title == with_town.title and land.route() == with_town.route()
  for beat in 0..200 {
    expect 21 <= beat < 29 or land.motif(beat) == with_town.motif(beat)
  }
}

fn street_of(land: Landscape) -> List<Building> {
  List.filled_by(200, beat => land.motif(beat)).filter_map(motif => match motif {
    :rooftop(building, _) => some(building)
    else => none
  })
}

fn street_called_for(title: Str) -> List<Building> {
  if ["Heron", "Wild Goose", "Skipping Stone"].any(name => title.contains(name)) {
    return [:cottage, :cottage, :cottage, :pavilion, :cottage, :cottage, :cottage, :cottage]
  }

  if ["Hermit’s", "Cold Moon", "Lost Sandal"].any(name => title.contains(name)) {
    return [:hall, :pavilion, :pagoda, :hall, :hall, :pavilion, :pagoda, :pavilion]
  }

  expect ["Two Sisters", "Long Rope", "Plum Blossom"].any(name => title.contains(name))
  [:pagoda, :cottage, :hall, :cottage, :cottage, :hall, :cottage, :pavilion]
}

test "every landscape has the village that its title calls for, and then three boats" {
  set_time_limit(5m)
  for seed in 1..=last_seed {
    land = Landscape(seed)
    expect street_of(land) == street_called_for(land.title) + [:boat, :boat, :boat]
    expect land.motif(21) is :rooftop(_, _) and land.motif(31) is :rooftop(_, _)
  }
}

test "each name's first building" {
  (seed, name, first): (Seed, Str, Building) = each(
    (10, "Heron", :cottage),
    (6, "Skipping Stone", :cottage),
    (3, "Hermit’s", :hall),
    (1, "Cold Moon", :hall),
    (21, "Two Sisters", :pagoda),
    (5, "Plum Blossom", :pagoda),
  )

  expect Landscape(seed).title.contains(name) and street_of(Landscape(seed))[0] == first
}
