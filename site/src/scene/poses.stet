// The shapes that the jumper makes, seen from the front, with the soles at the origin.
import math { tau }
import ../point { Point, ease }
import ../rules/tempo { cue }
import ../session { Session }
import ./ending

pub data Limb { joint: Point, tip: Point }
pub data Pose { hip: Point, neck: Point, arms: (Limb, Limb), legs: (Limb, Limb) }

pub fn Pose.shoulders(self) -> Point { @neck.toward(@hip, 0.15) }
pub fn Pose.head(self) -> Point { @neck + (@neck - @hip) * 0.42 }

pub fn Pose.toward(self, goal: Pose, share: F64) -> Pose {
  Pose {
    hip: @hip.toward(goal.hip, share),
    neck: @neck.toward(goal.neck, share),
    arms: (@arms.0.toward(goal.arms.0, share), @arms.1.toward(goal.arms.1, share)),
    legs: (@legs.0.toward(goal.legs.0, share), @legs.1.toward(goal.legs.1, share)),
  }
}

fn Limb.toward(self, goal: Limb, share: F64) -> Limb {
  Limb { joint: @joint.toward(goal.joint, share), tip: @tip.toward(goal.tip, share) }
}

fn limb(joint_x: F64, joint_y: F64, tip_x: F64, tip_y: F64) -> Limb {
  Limb { joint: Point(joint_x, joint_y), tip: Point(tip_x, tip_y) }
}

// A left limb that mirrors the right one.
fn both(joint_x: F64, joint_y: F64, tip_x: F64, tip_y: F64) -> (Limb, Limb) {
  (limb(-joint_x, joint_y, -tip_x, tip_y), limb(joint_x, joint_y, tip_x, tip_y))
}

const upright = Pose {
  hip: Point(0.0, -46.0),
  neck: Point(0.0, -76.0),
  arms: both(15.0, -58.0, 19.0, -42.0),
  legs: both(7.0, -24.0, 7.0, -3.0),
}

const crouch = Pose {
  hip: Point(0.0, -33.0),
  neck: Point(0.0, -61.0),
  arms: both(21.0, -49.0, 32.0, -36.0),
  legs: both(17.0, -21.0, 8.0, -3.0),
}

const tuck = Pose {
  ..upright,
  arms: both(22.0, -74.0, 36.0, -86.0),
  legs: both(19.0, -38.0, 6.0, -19.0),
}

const star = Pose {
  ..upright,
  arms: both(20.0, -86.0, 34.0, -103.0),
  legs: both(17.0, -28.0, 35.0, -12.0),
}

const crane = Pose {
  ..upright,
  arms: both(23.0, -88.0, 43.0, -80.0),
  legs: (limb(-3.0, -24.0, -2.0, -3.0), limb(27.0, -43.0, 9.0, -26.0)),
}

const stag = Pose {
  ..upright,
  neck: Point(6.0, -75.0),
  arms: (limb(-18.0, -68.0, -39.0, -62.0), limb(26.0, -84.0, 41.0, -101.0)),
  legs: (limb(-22.0, -33.0, -45.0, -39.0), limb(26.0, -42.0, 13.0, -22.0)),
}

const splits = Pose {
  ..upright,
  arms: both(22.0, -68.0, 42.0, -60.0),
  legs: both(25.0, -42.0, 49.0, -44.0),
}

// A streak works its way through these, and the tuck becomes a somersault when it comes round
// again.
const flourishes = [tuck, star, crane, stag, splits]

pub const sprawl = Pose {
  ..upright,
  arms: (limb(-24.0, -72.0, -38.0, -89.0), limb(25.0, -72.0, 41.0, -58.0)),
  legs: (limb(-16.0, -27.0, -29.0, -7.0), limb(25.0, -33.0, 22.0, -8.0)),
}

pub const sprawl_angle = 0.55

// The point that the whole body turns about.
pub const pivot = Point(0.0, -54.0)

pub fn of(play: Session) -> Pose { before_any_fall(play).toward(sprawl, ending.fall(play)) }

pub fn angle(play: Session) -> F64 { sprawl_angle * ending.fall(play) + tau * somersault(play) }

// It begins once the rope has passed, and hurries to finish if the jumper comes down early.
fn somersault(play: Session) -> F64 {
  clearance = play.run.carried.last() else return 0.0
  is_due = play.streak() > 0 and play.streak() % flourishes.size == 0
  if not is_due or clearance < 500 { return 0.0 }
  descent = 1.0 - F64(play.run.jumper.lift) / F64(clearance)
  ease(max(F64(play.run.phase) / 320.0, descent), 0.0, 1.0)
}

fn before_any_fall(play: Session) -> Pose {
  body = play.run.jumper
  if body.is_airborne() {
    return upright.toward(
      flourishes[play.streak() % flourishes.size],
      ease(F64(body.lift), 150.0, 800.0),
    )
  }

  // The knees bend as the cue comes, which helps with the timing.
  upright.toward(crouch, ease(F64(play.run.phase), 450.0, F64(cue)))
}
