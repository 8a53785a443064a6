// The ending, which hangs the run's own painting.
import browser
import ./album/shelf
import ./area { Area }
import ./display
import ./gallery { Gallery }
import ./game_loop
import ./keeping
import ./leftover_presses
import ./play

fn keep_printed(canvas: HTMLCanvasElement) {
  display.print_onto(canvas)
  canvas.on_contextrestored(_ => display.print_onto(canvas))
}

// This is laid out unseen while the view rises, so that the camera can end exactly where it hangs.
pub view Finale(frame: Area) {
  <Gallery
    made={play.painted}
    frame={frame}
    is_hung={play.is_hung}
    has_buttons={leftover_presses.has_buttons}
  >
    view picture() {
      <canvas id="painting" on.mount={keep_printed(element)}></canvas>
    }
    view notes() {
      <p class="best">
        "Your longest run: {keeping.longest_run.value.with_noun("stroke", "strokes")}"
      </p>
      <WhetherKept/>
    }
    view first_buttons() {
      <button
        class="primary"
        autofocus={leftover_presses.has_buttons}
        on.click={game_loop.begin(play.current.land.seed)}
      >
        "Jump again"
      </button>
      <button on.click={game_loop.begin(play.random_seed())}>"New landscape"</button>
    }
    view last_buttons() {}
  </Gallery>
}

view WhetherKept() {
  var is_removed = false

  task follow_album {
    restart on shelf.revision

    @is_removed = not shelf.is_stored(keeping.kept_as else return)
  }

  <p class="kept" class.refused={keeping.kept_as is none}>
    if keeping.kept_as is none {
      "Couldn't keep this painting"
    } else if @is_removed {
      "Removed from your album"
    } else {
      "Kept in your album"
    }
  </p>
}
