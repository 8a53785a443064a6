import browser
import site
import widgets/dialog
import ./address
import ./album { Album }
import ./album/shelf
import ./controls
import ./display
import ./finale { Finale }
import ./game_loop
import ./hud { Hud }
import ./keeping
import ./leftover_presses
import ./play
import ./speaker
import ./viewing { FromAlbum, FromLink }
import ./welcome { Welcome }

const config = site.Config { wasm: ["site/src/ink/as_wasm"] }

// Nothing else takes a painting from the album, or writes over one.
claim never uses shelf.remove except [viewing.ask_to_remove]

claim never uses Storage.set except [
  shelf.add,
  shelf.keep_spare,
  shelf.remove,
  keeping.note_length,
  speaker.toggle,
]

fn key_down(event: KeyEvent) {
  if not address.is_at_game { return }
  if play.is_demo { welcome.key_down(event) } else { controls.key_down(event) }
}

view Page() {
  <main
    class="light"
    on.keydown={key_down(event)}
    on.keyup={controls.key_up(event)}
    on.pointerdown={leftover_presses.notice_press(event.time_stamp)}
    on.mount={leftover_presses.notice_chords(element)}
  >
    <canvas
      class="stage"
      hidden={not address.is_at_game}
      role="img"
      aria-label="A jumper between two ropes"
      on.mount={await game_loop.animate(element)}
      on.pointerdown={controls.pointer_down(event)}
      on.pointermove={controls.pointer_move(event)}
      on.pointerup={controls.pointer_up(event)}
      on.pointercancel={play.pause()}
      on.contextmenu={event.prevent_default()}
    ></canvas>
    match address.screen {
      :game => <Game/>
      :album => <Album/>
      :kept(id) => <FromAlbum id={id} key={id}/>
      :link(code) => <FromLink code={code} key={code}/>
    }
    <dialog.ConfirmDialog/>
  </main>
}

view Game() {
  if play.is_demo {
    <Welcome/>
  } else if display.frame is some(frame) {
    <Finale frame={frame}/>
  } else {
    <Hud/>
  }
}
