// A browser sends a pointerdown only for the first of a mouse's buttons to go down, and a pointerup
// only for the last to come up. Each change in between is a pointermove that names its button.
import browser

pub type Change = pressed | released | unchanged

// Each button's bit among those that are down, by its number.
const bits = [1, 4, 2, 8, 16, 32]

pub fn change_in(move: MouseEvent) -> Change {
  bit = bits.get(move.button) else return :unchanged
  is_another_down = move.buttons & ~bit != 0
  if not is_another_down { return :unchanged }
  if move.buttons & bit == 0 { :released } else { :pressed }
}
