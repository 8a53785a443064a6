// Turns the keys, the mouse and fingers into the jumper's aim, presses and pauses.
import browser
import ./chords
import ./display
import ./leftover_presses
import ./play
import ./point { Point }

const double_click_ms = 350.0

// When the run began, on the frames' clock.
var begun_at = 0.0

// Where the mouse is on the screen.
var mouse: Point? = none

// After a press of Space, no pointer steers until one is pressed.
var is_space_aiming = false

// Only the latest press can end a jump, and no other finger steers, so two thumbs can take turns.
type Control = space | pointer(id: Int)
var holder: Control? = none

pub fn reset() {
  @begun_at = play.played_until()
  @mouse = none
  @is_space_aiming = false
}

pub fn key_down(event: KeyEvent) {
  match event.key {
    " " => if leftover_presses.take_space(event) { press(:space, event.time_stamp) }
    "Escape" => play.pause_at(event.time_stamp)
    else => {}
  }
}

pub fn key_up(event: KeyEvent) {
  if event.key == " " { release(:space, event.time_stamp) }
}

pub fn pointer_down(event: PointerEvent) {
  if event.button != 0 { return }

  // The second half of a double click on "Step in" shouldn't be the first jump.
  if not play.is_demo and event.time_stamp >= @begun_at + double_click_ms {
    press(:pointer(event.id), event.time_stamp)
  }

  steer(event)
}

pub fn pointer_up(event: PointerEvent) { release(:pointer(event.id), event.time_stamp) }

pub fn pointer_move(event: PointerEvent) {
  if browser.event_of(event.handle)?.as<MouseEvent>() is some(move) {
    match chords.change_in(move) {
      :pressed => pointer_down(event)
      :released if event.button == 0 => pointer_up(event)
      else => {}
    }
  }

  steer(event)
}

// The paper moves beneath a mouse that's still, so it aims afresh in each frame.
pub fn follow_mouse() {
  if @mouse is some(pixel) { play.point_at(display.place_at(pixel)) }
}

fn steer(event: PointerEvent) {
  if play.is_demo or @is_space_aiming { return }
  if event.touch and @holder != Control.pointer(event.id) { return }
  pixel = Point(event.x, event.y)
  @mouse = if event.touch { none } else { pixel }
  play.point_at(display.place_at(pixel))
}

fn press(control: Control, time: F64) {
  play.press(time)
  @holder = control
  @is_space_aiming = control == :space
  if @is_space_aiming {
    @mouse = none
    play.point_at(none)
  }
}

fn release(control: Control, time: F64) {
  if @holder != control { return }
  play.release(time)
  @holder = none
}

// Back counts as leaving, even if it leads to the same screen or the very same address.
task pause_when_away {
  loop {
    await Window.wait_for(["blur", "visibilitychange", "popstate"])
    play.pause()
  }
}
