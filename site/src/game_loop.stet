// Begins each run, and moves the whole game on in each frame.
import browser
import ./address
import ./controls
import ./display
import ./land/landscape { Seed }
import ./leftover_presses
import ./play
import ./scene/drawing
import ./speaker

// The demonstration goes on to a new landscape after this many.
const demo_beats = 60

pub fn step_in() { begin(address.named_seed() else play.random_seed()) }

pub fn begin(seed: Seed) {
  speaker.wake()
  address.open_run(seed)
  play.begin(seed)
  display.fill_window()
  display.reset()
  controls.reset()
  leftover_presses.reset()
}

pub fn animate(canvas: HTMLCanvasElement) {
  pen = drawing.pen_for(canvas)
  _ = play.note_frame(await Window.next_frame())
  loop {
    now = await Window.next_frame()
    ms = play.note_frame(now)
    if drawing.is_lost(pen) or not address.is_at_game {
      play.pause()
      play.skip_to(now)
      continue
    }

    display.replace_wiped_paper()
    display.measure(canvas)
    controls.follow_mouse()
    if play.is_demo { demonstrate_until(now) } else { play.play_until(now) }
    leftover_presses.notice_frame(now)
    if not play.is_hung { display.draw(pen, ms) }
  }
}

fn demonstrate_until(time: F64) {
  if Window.matches_media("(prefers-reduced-motion: reduce)") {
    play.skip_to(time)
    return
  }

  if play.current.run.beat >= demo_beats {
    play.lay_out(play.random_seed())
    display.reset()
  }

  play.demonstrate()
  play.play_until(time)
}
