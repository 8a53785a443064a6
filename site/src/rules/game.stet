// One run, from the first spring to the trip.
import ./jumper { Jumper, Lift }
import ./ropes { Belly, Rope }
import ./spot { Spot, hairs_per_unit }
import ./tempo { Phase, reach, stride, ticks_per_beat }

pub const mark_radius = 55 * hairs_per_unit

// Where a landscape wants its strokes. After the opening, the circuit repeats for ever.
pub data Route { opening: List<Spot>, circuit: List<Spot> } where circuit.size > 0

pub fn Route.stop(self, beat: Int) -> Spot {
  @opening.get(beat) else @circuit[(beat - @opening.size).floor_mod(@circuit.size)]
}

// `clearance` is how far up the jumper was as the rope passed.
pub data Stroke { spot: Spot, clearance: Lift, is_on_mark: Bool }

pub type Game {
  route: Route,
  // How many ropes have come down.
  pub readonly beat: Int = 0,
  pub readonly phase: Phase = tempo.cue,
  pub readonly jumper: Jumper = Jumper(),
  pub readonly spot: Spot,
  pub readonly mark: Spot,
  // The clearance of each rope that has passed during this jump, and will paint at its landing.
  pub readonly carried: List<Lift> = [],
  pub readonly strokes: List<Stroke> = [],
  pub readonly is_over: Bool = false,
}
  // Every rope that has come down has one stroke, except for the one that ends the run.
  claim @strokes.size + @carried.size == @beat - (if @is_over { 1 } else { 0 })
  claim if @is_over or not @jumper.is_airborne() { @carried.is_empty() }
  // A run only ends with a rope against the jumper's feet.
  claim if @is_over { @phase == 0 }
  claim if @is_over {
    ropes.belly(ropes.coming_down(@beat - 1), @beat, @phase).touches(@jumper.height())
  }
  // reachable.stet shows that this is near enough.
  claim if not @is_over and not @jumper.is_airborne() { @spot.distance_to(@mark) <= reach(@beat) }

// A run begins on the cue, so that springing at once is perfectly timed.
pub fn Game.new(take route: Route, start: Spot) -> Game {
  claim result.strokes.is_empty() and not result.is_over and not result.jumper.is_airborne()

  Game { spot: start, mark: start.toward(route.stop(0), reach(0)), route }
}

pub fn Game.belly(self, rope: Rope) -> Belly { ropes.belly(rope, @beat, @phase) }

pub fn Game.press(edit self) {
  claim identical(self, Game { ..old self, jumper: @jumper })
  claim @jumper.lift == old @jumper.lift

  if not @is_over { @jumper.press() }
}

pub fn Game.release(edit self) {
  claim identical(self, Game { ..old self, jumper: @jumper })
  claim @jumper.lift == old @jumper.lift

  if not @is_over { @jumper.release() }
}

// Only the ropes move while the jumper stands, so there's nothing else to put back.
pub fn Game.turn_back_to_cue(edit self) {
  proved require @jumper.motion == :standing and @phase >= tempo.cue

  @phase = tempo.cue
}

pub fn Game.tick(edit self, aim: Spot) {
  claim if old @is_over { identical(self, old self) }

  // No stroke is ever changed or lost, and a new one is only made where the jumper comes down.
  claim keeps_strokes(old self, self)
  claim every i in (old @strokes.size)..@strokes.size { @strokes[i].spot == @spot }
  claim if @strokes.size > old @strokes.size { @is_over or not @jumper.is_airborne() }

  // A stroke is on the mark just if it's inside the ring that was showing during its jump.
  claim every i in (old @strokes.size)..@strokes.size {
    @strokes[i].is_on_mark == (squared_distance(@spot, old @mark) <= mark_radius * mark_radius)
  }

  // A rope's clearance is how far up the jumper was as it passed, and stays so on the way to the
  // paper.
  claim if @beat > old @beat and not @is_over { clearance_of(self, old @beat) == @jumper.lift }
  claim every rope in 0..(old @strokes.size + old @carried.size) {
    clearance_of(self, rope) == clearance_of(old self, rope)
  }

  // The mark holds still until a landing. reachable.stet takes over from there.
  claim if @mark != old @mark { old @jumper.is_airborne() and not @jumper.is_airborne() }

  // No rope goes through the jumper unnoticed. If the run goes on, the rope was beneath their feet.
  claim if @phase == 0 and not @is_over {
    @belly(ropes.coming_down(old @beat)).height < @jumper.height()
  }

  // Nobody is caught who has sprung, however late, or whose soles are more than 7 units up.
  claim if not old @is_over and old @jumper.motion is :springing | :rising { not @is_over }
  claim if @is_over { @jumper.height() <= 7 * hairs_per_unit }

  // The ropes neither skip nor wait, and the jumper only moves in a jump, and at a jump's speed.
  claim if not old @is_over {
    @beat * ticks_per_beat + @phase == old @beat * ticks_per_beat + old @phase + 1
  }

  claim (old @spot).distance_to(@spot) <= stride(old @beat)
  claim if old @jumper.motion == :standing { @spot == old @spot }

  if @is_over { return }
  @move_jumper(aim)
  @turn_ropes()
}

pub spec fn keeps_strokes(before: Game, after: Game) -> Bool {
  after.strokes.size >= before.strokes.size
    and every i, stroke in before.strokes { after.strokes[i] == stroke }
}

// Ropes are counted from 0, as strokes are. This is none for one that hasn't been cleared.
pub spec fn clearance_of(run: Game, rope: Int) -> Int? {
  if 0 <= rope < run.strokes.size { return run.strokes[rope].clearance }
  if 0 <= rope - run.strokes.size < run.carried.size { return run.carried[rope - run.strokes.size] }
  none
}

spec fn squared_distance(from: Spot, to: Spot) -> Int {
  (to.x - from.x) * (to.x - from.x) + (to.y - from.y) * (to.y - from.y)
}

fn Game.move_jumper(edit self, aim: Spot) {
  require not @is_over

  if @jumper.motion == :standing { return }
  @jumper.tick()
  @spot = @spot.toward(aim, stride(@beat))
  if @jumper.is_airborne() { return }

  slap(edit @strokes, edit @carried, @spot, is_within_ring(@spot, @mark))

  // After a stray landing, the mark leads back toward the route as far as one jump can go.
  @mark = @spot.toward(@route.stop(@beat), reach(@beat))
}

fn Game.turn_ropes(edit self) {
  require not @is_over

  if @phase + 1 < ticks_per_beat {
    @phase += 1
    return
  }

  @phase = 0
  @beat += 1
  if @jumper.height() > ropes.skim_height {
    @carried.push(@jumper.lift)
  } else {
    // A fall is a landing too, so a rope that was cleared earlier in this jump still paints.
    slap(edit @strokes, edit @carried, @spot, is_within_ring(@spot, @mark))
    @is_over = true
  }
}

fn slap(edit strokes: List<Stroke>, edit carried: List<Lift>, spot: Spot, is_on_mark: Bool) {
  strokes.append(carried.map(clearance => Stroke { spot, clearance, is_on_mark }))
  carried.clear()
}

fn is_within_ring(spot: Spot, mark: Spot) -> Bool {
  (across, down) = (spot.x - mark.x, spot.y - mark.y)
  across * across + down * down <= mark_radius * mark_radius
}
