// How a finished painting is framed and sealed. Both depend on all of its ink, and the corners
// can't be weighed until the frame is known, so some ink has to be looked at twice.
//
// A run, and a painting from the album or a link, both finish by `Mounting.find`. They only differ
// in how they come by that ink again:
// - A run keeps it, in a `LaidInk`, since it has to finish within one frame as the jumper falls.
// - repainting.stet makes it again, since a link may have far too many strokes to keep their ink.
//
// Each passes over ink that can't be in a corner, and repainting.tests checks that they agree.
import ../area { Area }
import ../point { Point }
import ./brush { Dab }
import ./framing
import ./sealing { Corners }

pub data Mounting { frame: Area, seal_place: Point }

// `weigh` has to show the corners all of the ink that's in them.
pub fn Mounting.find(inked: Area, weigh: fn(edit Corners)) -> Mounting {
  frame = framing.frame(inked)
  var corners = Corners(frame)
  weigh(edit corners)
  Mounting { frame, seal_place: corners.barest() }
}

// What a run remembers of the ink that it has laid.
pub type LaidInk {
  inked: Area = area.nothing,
  // The ink that may turn out to be in the seal's way.
  corner_dabs: List<Dab> = [],
}

pub fn LaidInk.new() -> LaidInk { LaidInk {} }

pub fn LaidInk.add(edit self, dab: Dab) {
  @inked = framing.with_dab(@inked, dab)
  if sealing.could_reach_corner(dab, @inked) { @corner_dabs.push(dab) }
}

pub fn LaidInk.mounting(self) -> Mounting {
  Mounting.find(@inked, (edit corners) => corners.weigh(@corner_dabs))
}
