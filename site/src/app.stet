import browser
import site
import widgets/dialog
import ./address
import ./album { Album }
import ./album/shelf
import ./chords
import ./finale { Finale }
import ./hud { Hud }
import ./keeping
import ./leftover_presses
import ./play
import ./speaker
import ./viewing { FromAlbum, FromLink }
import ./welcome { Welcome }

const config = site.Config { wasm: ["site/src/ink/as_wasm"] }

// Nothing else takes a painting from the album, or writes over one.
claim never uses shelf.remove except [viewing.ask_to_remove]

claim never uses Storage.set except [
  shelf.add,
  shelf.keep_spare,
  shelf.remove,
  keeping.note_length,
  speaker.toggle,
]

fn key_down(event: KeyEvent) {
  if not address.is_at_game { return }
  match event.key {
    " " if play.is_demo => {
      event.prevent_default()
      play.step_in()
    }
    " " => if leftover_presses.take_space(event) { play.press(:space, event.time_stamp) }
    "Escape" => play.pause_at(event.time_stamp)
    else => {}
  }
}

fn pointer_down(event: PointerEvent) {
  if event.button != 0 { return }
  play.press(:pointer(event.id), event.time_stamp)
  play.point(event)
}

fn pointer_move(event: PointerEvent) {
  if browser.event_of(event.handle)?.as<MouseEvent>() is some(move) {
    match chords.change_in(move) {
      :pressed => pointer_down(event)
      :released if event.button == 0 => play.release(:pointer(event.id), event.time_stamp)
      else => {}
    }
  }

  play.point(event)
}

view Page() {
  <main
    class="light"
    on.keydown={key_down(event)}
    on.keyup={if event.key == " " { play.release(:space, event.time_stamp) }}
    on.pointerdown={leftover_presses.notice_press(event.time_stamp)}
    on.mount={leftover_presses.notice_chords(element)}
  >
    <canvas
      class="stage"
      hidden={not address.is_at_game}
      role="img"
      aria-label="A jumper between two ropes"
      on.mount={await play.animate(element)}
      on.pointerdown={pointer_down(event)}
      on.pointermove={pointer_move(event)}
      on.pointerup={play.release(:pointer(event.id), event.time_stamp)}
      on.pointercancel={play.pause()}
      on.contextmenu={event.prevent_default()}
    ></canvas>
    match address.screen {
      :game => <Game/>
      :album => <Album/>
      :kept(id) => <FromAlbum id={id} key={id}/>
      :link(code) => <FromLink code={code} key={code}/>
    }
    <dialog.ConfirmDialog/>
  </main>
}

view Game() {
  if play.is_demo {
    <Welcome/>
  } else if play.frame is some(frame) {
    <Finale frame={frame}/>
  } else {
    <Hud/>
  }
}
