// Presses that are left over from jumping never work the ending's buttons. The buttons wait for a
// lull in the presses, and then ignore any press that began before they appeared.
import browser
import ./address
import ./chords
import ./play

// After a trip, this long without a press means that the player has stopped jumping.
const lull_ms = 1500.0

// How long after the trip the latest press came. Once there has been a lull, no press moves this.
var quiet_since = 0.0

// When the buttons appeared, on the frames' clock.
var buttons_shown_at: F64? = none
pub live has_buttons = @buttons_shown_at is not none

// Whether the latest press began before then.
var is_press_left_over = false

pub fn reset() {
  @quiet_since = 0.0
  @buttons_shown_at = none
}

fn has_had_lull() -> Bool { play.current.ms_since_trip - @quiet_since >= lull_ms }

fn is_before_buttons(time: F64) -> Bool {
  shown_at = @buttons_shown_at else return true
  time < shown_at
}

pub fn notice_frame(time: F64) {
  if play.is_hung and has_had_lull() and not @has_buttons { @buttons_shown_at = time }
}

// This hears of every press, even one that isn't on the stage.
pub fn notice_press(time: F64) {
  @is_press_left_over = false
  if play.is_demo or not address.is_at_game { return }
  play.play_until(time, is_drawn: false)
  if not has_had_lull() { @quiet_since = play.current.ms_since_trip }
  @is_press_left_over = is_before_buttons(time)
}

// With an `on.pointermove`, the element would capture the pointer from everything in it.
pub fn notice_chords(element: HTMLElement) {
  element.on_pointermove(move => {
    if chords.change_in(move) == :pressed { notice_press(move.time_stamp) }
  })
}

// Keeps Space from the buttons if it's early, or still down from before. Returns whether it's a new
// press for the jumper.
pub fn take_space(space: KeyEvent) -> Bool {
  is_for_jumper = not space.repeat and is_before_buttons(space.time_stamp)
  if is_for_jumper or space.repeat { space.prevent_default() }
  if is_for_jumper { notice_press(space.time_stamp) }
  is_for_jumper
}

// A finger clicks whatever it's lifted from, even a button that appeared beneath it, so this stops
// such a click on its way to any button in the row. One that the ending doesn't have can be marked
// `unguarded`.
pub fn guard(row: HTMLElement) {
  row.on_click(click => {
    is_by_key = click.detail == 0
    is_unguarded = click.target?.as<HTMLElement>()?.closest(".unguarded") is not none
    if @is_press_left_over and not is_by_key and not is_unguarded { click.stop_propagation() }
  }, capture: true)
}
