// A run as a person plays it: by the clock, with an aim, and with pauses.
import ./ink/strokes
import ./land/landscape { Landscape, Seed }
import ./point { Point, units }
import ./rules/game { Game, mark_radius }
import ./rules/reachable { jump_to_mark }
import ./rules/spot { Spot }
import ./rules/tempo { ticks_per_beat }

// An aim this near the mark is drawn to its middle.
const pull_of_mark = units(mark_radius) * 1.4

// A tap from phase 576 on clears the rope that's coming, and this is that, rounded up. From here
// on, someone in the air is taken to be jumping that rope, and earlier to be coming down from the
// last.
const first_phase_to_hold_on = 600

pub type Status = not_begun | jumping | paused | tripped

// The red ring is due from when a jumper stands at the cue until they spring or a frame is drawn.
// It's overdue if the rope has come first.
type RedRing = not_due | due | overdue

// Where a press finds the jumper.
type Footing = before_cue | on_cue | over_rope | past_rope

type PressEffect = spring | hold_on | wait_at_cue | only_resume

// Each of these also ends any pause.
table effect_of_press(footing: Footing, is_paused: Bool, is_in_stall: Bool) -> PressEffect {
  // The ropes were stopped, so a spring now would be early through no fault of the player's.
  :before_cue              | true | _    => :wait_at_cue
  :before_cue              | _    | true => :wait_at_cue
  :before_cue or :on_cue   | _    | _    => :spring
  // Holding on would spring them again as they land, long before the cue.
  :past_rope               | true | _    => :only_resume
  :past_rope or :over_rope | _    | _    => :hold_on
}

pub type Session {
  pub readonly land: Landscape,
  pub readonly run: Game,
  pub readonly status: Status = :not_begun,
  // Where the jumper last stood.
  pub readonly foothold: Spot,
  pub readonly ms_since_trip: F64 = 0.0,
  // While this is none, the jumper aims at the mark, which suits someone with only a keyboard.
  pointed_at: Point? = none,
  // A jump that's paused keeps this aim until it lands.
  kept_aim: Spot? = none,
  spare_ms: F64 = 0.0,
  red_ring: RedRing = :not_due,
  // While this is set, the ropes stop at any cue that finds the jumper standing. A pause sets it,
  // and so does a press that stopped ropes made early. Only a spring clears it, by a press or a
  // rebound.
  waits_for_spring: Bool = false,
}
  // The page ends a run by its status, so nothing but a rope may set that.
  claim (@status == :tripped) == @run.is_over
  claim if @red_ring != :not_due { @run.jumper.motion == :standing and @run.phase >= tempo.cue }
  claim if @red_ring == :overdue { @status == :paused and @run.phase == tempo.cue }
  claim if @status == :paused { @waits_for_spring }

pub fn Session.new(seed: Seed) -> Session {
  land = Landscape(seed)
  run = land.new_game()
  Session { foothold: run.spot, land, run }
}

// A run that's already among the pines, for the title screen.
pub fn Session.under_way(seed: Seed) -> Session {
  var session = Session(seed)
  for _ in 0..14 { jump_to_mark(edit session.run) }
  Session { ..session, status: :jumping, foothold: session.run.spot }
}

// Works the button as a good player would.
pub fn Session.demonstrate(edit self) {
  if @run.phase >= tempo.cue { @press() } else { @release() }
}

pub fn Session.point_at(edit self, place: Point?) { @pointed_at = place }

pub fn Session.aim(self) -> Spot {
  if @kept_aim is some(kept) { return kept }
  place = @pointed_at else return @run.mark
  is_near = (place - Point.from_spot(@run.mark)).length() <= pull_of_mark
  if is_near { @run.mark } else { place.nearest_spot() }
}

pub fn Session.is_short_of_cue(self) -> Bool {
  @run.jumper.motion == :standing and @run.phase < tempo.cue
}

pub fn Session.is_waiting_at_cue(self) -> Bool {
  @waits_for_spring and @run.jumper.motion == :standing and @run.phase == tempo.cue
}

fn Session.footing(self) -> Footing {
  if @run.jumper.motion == :standing {
    if @run.phase < tempo.cue { :before_cue } else { :on_cue }
  } else {
    if @run.phase < first_phase_to_hold_on { :past_rope } else { :over_rope }
  }
}

spec fn is_owed_ring(play: Session) -> Bool {
  not play.run.is_over
    and play.run.jumper.motion == :standing
    and (play.run.phase < tempo.cue or play.red_ring != :not_due)
}

spec fn stands_by_cue(play: Session) -> Bool {
  not play.run.is_over and play.run.jumper.motion == :standing and play.run.phase <= tempo.cue
}

spec fn is_owed_wait(play: Session) -> Bool { play.waits_for_spring and stands_by_cue(play) }

// The button works the jumper's legs, and nothing else.
spec fn is_only_button_changed(before: Game, after: Game) -> Bool {
  (after.beat, after.phase, after.spot, after.mark, after.jumper.lift, after.is_over)
      == (before.beat, before.phase, before.spot, before.mark, before.jumper.lift, before.is_over)
    and after.strokes == before.strokes
}

spec fn has_sprung(before: Game, after: Game) -> Bool {
  before.jumper.motion == :standing and after.jumper.motion == :springing
}

// `is_in_stall` is for a press that was made while a stall had the ropes stopped.
pub fn Session.press(edit self, is_in_stall: Bool = false) {
  claim is_only_button_changed(old @run, @run)

  // From the cue until the rope comes, a standing jumper's press is always a spring, even if it
  // ends a pause.
  claim if not @run.is_over and old @run.jumper.motion == :standing and @run.phase >= tempo.cue {
    old @red_ring == :overdue or (@run.jumper.motion == :springing and @status == :jumping)
  }

  // Before the cue, the press that ends a pause leaves them standing.
  claim if old @status == :paused and old @run.jumper.motion == :standing {
    @run.phase >= tempo.cue or (@run.jumper.motion == :standing and @status == :jumping)
  }

  claim if is_owed_ring(old self) { is_owed_ring(self) or @run.jumper.motion == :springing }

  // While the game goes on, it's a spring unless a stall has stopped the ropes short of the cue.
  claim if old @status == :jumping and old @is_short_of_cue() {
    has_sprung(old @run, @run) == not is_in_stall
  }

  // The ropes wait for someone whom a press leaves short of the cue, and only a spring ends that.
  claim @waits_for_spring
    == ((old @waits_for_spring or (@status == :jumping and @is_short_of_cue()))
      and not has_sprung(old @run, @run))

  // A press that's too late for the rope mustn't end a stall's pause before that has been seen.
  if @status == :tripped or @red_ring == :overdue { return }

  match effect_of_press(@footing(), @status == :paused, is_in_stall) {
    :spring => {
      @run.press()
      @waits_for_spring = false
    }
    :hold_on => @run.press()
    :wait_at_cue => @waits_for_spring = true
    :only_resume => {}
  }

  @status = :jumping
  @red_ring = :not_due
}

// A jumper who is paused while floating goes on floating, on the press that ends the pause.
pub fn Session.release(edit self) {
  claim is_only_button_changed(old @run, @run)
  claim is_owed_ring(self) == is_owed_ring(old self) and @waits_for_spring == old @waits_for_spring

  if @status == :jumping { @run.release() }
}

pub fn Session.pause(edit self) {
  claim @status != :jumping and identical(@run, old @run)
  claim is_owed_ring(self) == is_owed_ring(old self)
  claim @waits_for_spring == (old @waits_for_spring or old @status == :jumping)

  if @status != :jumping { return }
  @status = :paused
  @waits_for_spring = true
  if @run.jumper.motion != :standing { @kept_aim = @aim() }
}

// Plays as much time as frame_clock.stet allows. A press between two frames moves the game on
// without its being drawn.
pub fn Session.advance(edit self, ms: F64, is_drawn: Bool = true, stops_at_cue: Bool = false) {
  claim if old @status != :jumping { identical(@run, old @run) and @status == old @status }
  claim game.keeps_strokes(old @run, @run)

  // The rope doesn't reach someone who is owed the red ring. They're owed it until a frame has them
  // standing on the cue or after it, which is when the ring is red.
  claim if is_owed_ring(old self) { not @run.is_over and @run.beat == old @run.beat }
  claim if is_owed_ring(old self) and not is_owed_ring(self) {
    is_drawn and @run.jumper.motion == :standing and @run.phase >= tempo.cue
  }

  // The game only pauses itself at a standing jumper's cue, and a frame lets a press end that.
  claim if old @status == :jumping and @status == :paused {
    @run.jumper.motion == :standing and @run.phase == tempo.cue
  }

  claim if is_drawn { @red_ring == :not_due }

  // Ropes that are waiting for a spring go no further than the cue, however much time passes.
  claim if is_owed_wait(old self) { is_owed_wait(self) and @run.beat == old @run.beat }

  // Nor do ropes that are only to go as far as the cue.
  claim if stops_at_cue and stands_by_cue(old self) {
    stands_by_cue(self) and @run.beat == old @run.beat
  }

  // A wait lasts through a jump that was paused, unless the jumper is holding on to rebound.
  claim if old @waits_for_spring and not old @run.jumper.is_held { @waits_for_spring }

  if @status == :tripped { @ms_since_trip += ms }
  if @status == :jumping { @spare_ms += ms }
  while @spare_ms >= @tick_ms() and @status == :jumping {
    invariant if is_owed_ring(old self) { is_owed_ring(self) and @run.beat == old @run.beat }
    invariant if is_owed_wait(old self) { is_owed_wait(self) and @run.beat == old @run.beat }
    invariant if stops_at_cue and stands_by_cue(old self) {
      stands_by_cue(self) and @run.beat == old @run.beat
    }

    @spare_ms -= @tick_ms()
    if @is_waiting_at_cue() or (stops_at_cue and @run.phase == tempo.cue) {
      @spare_ms = 0.0
    } else if @would_catch_unwarned() {
      @pause_at_cue()
    } else {
      @tick()
    }
  }

  if is_drawn { @red_ring = :not_due }
}

fn Session.would_catch_unwarned(self) -> Bool {
  @red_ring == :due and @run.phase == ticks_per_beat - 1
}

fn Session.tick(edit self) {
  proved require @status == :jumping and not @would_catch_unwarned()

  // This is all that turns a player's ropes, so they never pass a cue that they should wait at.
  // Only a spring straight from a landing ends their wait here.
  proved require not @is_waiting_at_cue()
  claim @waits_for_spring == (old @waits_for_spring and @run.jumper.motion != :springing)

  @run.tick(@aim())
  if not @run.jumper.is_airborne() {
    @foothold = @run.spot
    @kept_aim = none
  }

  if @run.jumper.motion == :springing { @waits_for_spring = false }
  if @run.jumper.motion == :standing and @run.phase == tempo.cue { @red_ring = :due }
  if @run.is_over { @status = :tripped }
}

// The ropes went on past the cue in case a press came in time. No frame has shown that.
fn Session.pause_at_cue(edit self) {
  proved require @status == :jumping and @would_catch_unwarned()

  @run.turn_back_to_cue()
  @pause()
  @red_ring = :overdue
  @spare_ms = 0.0
}

pub fn Session.beat_ms(self) -> F64 { F64(tempo.beat_ms(@run.beat)) }

fn Session.tick_ms(self) -> F64 { @beat_ms() / F64(ticks_per_beat) }

// This is 0 from the cue until the rope has passed.
pub fn Session.ms_until_cue(self) -> F64 { F64(max(tempo.cue - @run.phase, 0)) * @tick_ms() }

// How many of the latest strokes in a row were both full and on the mark.
pub fn Session.streak(self) -> Int {
  flawed =
    @run.strokes.find_last_where(it => not it.is_on_mark or strokes.finish(it.clearance) != :full)
  @run.strokes.size - 1 - (flawed else -1)
}
