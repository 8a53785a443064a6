// How the jumper goes up and comes down.

pub const full_lift = 1000

// How far up the jumper is, from the paper to the top of a jump. It changes at a steady rate, and
// `height` bends that into an arc.
pub type Lift = Int where 0 <= it <= full_lift

// The first tick of a jump is enough to clear a rope, so it's never too late to try.
pub const push_off = 60
pub const rise_rate = 4
pub const float_rate = 1
pub const fall_rate = 5

pub type Motion = standing | springing | rising | floating | falling

pub type Jumper {
  pub readonly motion: Motion = :standing,
  pub readonly lift: Lift = 0,
  pub readonly is_held: Bool = false,
}
  claim (@lift == 0) == (@motion is :standing | :springing)
  claim if @motion == :rising { push_off <= @lift < full_lift }

pub fn Jumper.new() -> Jumper { Jumper {} }

pub fn Jumper.is_airborne(self) -> Bool { @lift > 0 }

// The height of the jumper's feet, in hairs.
pub fn Jumper.height(self) -> Int { @lift * (2 * full_lift - @lift) * 62 / full_lift }

// So a stroke that's judged by lift is judged by the height that the player sees.
pub proof fn more_lift_is_never_lower(low: Jumper, high: Jumper) {
  claim if low.lift <= high.lift { low.height() <= high.height() }
  claim (low.height() > 0) == (low.lift > 0)
}

// A press on the way down isn't lost. If it's still held at the landing, it begins the next jump.
pub fn Jumper.press(edit self) {
  @is_held = true
  if @motion == :standing { @motion = :springing }
}

pub fn Jumper.release(edit self) {
  @is_held = false
  if @motion == :floating { @motion = :falling }
}

pub fn Jumper.tick(edit self) {
  match @motion {
    :standing => {}
    :springing => {
      @lift = push_off
      @motion = :rising
    }
    :rising => {
      @lift = min(@lift + rise_rate, full_lift)
      if @lift == full_lift {
        @motion = if @is_held { :floating } else { :falling }
      }
    }
    :floating => {
      @lift -= float_rate
      if @lift == 0 { @motion = :standing }
    }
    :falling => {
      @lift = max(@lift - fall_rate, 0)
      if @lift == 0 {
        @motion = if @is_held { :springing } else { :standing }
      }
    }
  }
}
