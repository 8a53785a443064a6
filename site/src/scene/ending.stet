// The timing of a trip. Everything holds still at first, to show the rope on the jumper's ankle.
// Then the jumper falls, and the view rises while the seal slides to its corner.
import ../point { ease }
import ../session { Session }

const falls_at = 600.0
const lands_at = 950.0
const rises_at = 1400.0
const slides_at = 2200.0
const settles_at = 3400.0
const hangs_at = 3600.0

// These go from 0 to 1.
pub fn fall(play: Session) -> F64 { ease(play.ms_since_trip, falls_at, lands_at) }
pub fn rise(play: Session) -> F64 { ease(play.ms_since_trip, rises_at, hangs_at) }
pub fn slide(play: Session) -> F64 { ease(play.ms_since_trip, slides_at, settles_at) }
