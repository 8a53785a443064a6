import ../rules/tempo { Subject }

table subject_of(motif: Motif) -> Subject {
  :mountain(_)   => :mountain
  :pine(_)       => :pine
  :rooftop(_, _) => :rooftop
  :birds         => :birds
}

test "each rope paints the subject of its tempo" (seed: Seed) {
  land = Landscape(seed)
  for beat in 0..200 {
    expect subject_of(land.motif(beat)) == tempo.subject_at(beat)
  }
}

// Otherwise the game would move a mark nearer, and a pine could be left in the air.
fn expect_stops_within_reach(seed: Seed) {
  land = Landscape(seed)
  route = land.route()
  expect land.new_game().mark == route.stop(0)
  for beat in 1..500 {
    expect route.stop(beat - 1).distance_to(route.stop(beat)) <= tempo.reach(beat)
  }
}

// Only a few seeds in 100,000 come near the limit, so this tries them all.
test "someone who lands on every mark paints the picture as it was planned" {
  set_time_limit(5m)
  for seed in 1..=last_seed { expect_stops_within_reach(seed) }
}

test "a seed always gives the same landscape, and the next seed gives another" {
  seed = each(1..20)
  expect Landscape(seed) == Landscape(seed)
  expect Landscape(seed).route() != Landscape(seed + 1).route()
}

test "a village changes nothing of a landscape but its eight buildings" (
  seed: Seed,
  village: Village,
) {
  (land, with_town) = (Landscape(seed, village: village), Landscape(seed, village: :town))
  expect land.title == with_town.title and land.route() == with_town.route()
  for beat in 0..200 {
    expect 21 <= beat < 29 or land.motif(beat) == with_town.motif(beat)
  }
}
