// Drops of ink in the air. They dwindle to nothing, so that only strokes are left on the paper.
import math { tau }
import ../chance { Dice }
import ../point { Point }
import ../rules/game { Game }
import ../rules/ropes { Rope }
import ./turners { Aloft, Turners }

const gravity = 0.0016
const drip_every_ms = 45.0
const shrinkage_per_ms = 0.004

// Speeds are in units a millisecond.
pub data Drop { at: Aloft, velocity: Point, climb: F64, radius: F64 }

pub type Spray {
  pub readonly drops: List<Drop> = [],
  dice: Dice = Dice(1, 0),
  ms_since_drip: F64 = 0.0,
}

pub fn Spray.new() -> Spray { Spray {} }

pub fn Spray.advance(edit self, ms: F64) {
  for edit drop in @drops {
    drop.climb -= gravity * ms
    drop.at = Aloft {
      place: drop.at.place + drop.velocity * ms,
      height: drop.at.height + drop.climb * ms,
    }

    drop.radius -= shrinkage_per_ms * ms
  }

  @drops.retain(drop => drop.at.height > 0.0 and drop.radius > 0.0)
}

pub fn Spray.drip(edit self, pair: Turners, run: Game, ms: F64) {
  @ms_since_drip += ms
  while @ms_since_drip >= drip_every_ms {
    @ms_since_drip -= drip_every_ms
    rope = @dice.pick(Rope.all)
    at = @dice.pick(pair.rope_curve(run, rope)[4..37])
    @drops.push(Drop {
      at,
      velocity: Point(@dice.wobble(0.02), 0.0),
      climb: 0.0,
      radius: @dice.between(1.8, 3.6),
    })
  }
}

// `force` is 1 for the slap of a mountain, and less for finer strokes.
pub fn Spray.splash(edit self, place: Point, force: F64) {
  for _ in 0..26 {
    way = Point.at_angle(@dice.between(0.0, tau))
    @drops.push(Drop {
      at: Aloft { place: place + way * 22.0, height: 1.0 },
      velocity: way * (force * @dice.between(0.12, 0.55)),
      climb: @dice.between(0.18, 0.45),
      radius: force * @dice.between(2.0, 6.5),
    })
  }
}

test "every drop is gone within a second" {
  var spray = Spray()
  spray.splash(Point {}, 1.0)
  spray.advance(20.0)
  expect spray.drops.size == 26
  for _ in 0..49 { spray.advance(20.0) }
  expect spray.drops.is_empty()
}
