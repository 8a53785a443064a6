// The finished painting, hung on a wall.
import browser
import extra/zoomable { Zoomable }
import widgets/toasts
import ./area { Area }
import ./play
import ./tally

fn save_picture() {
  name = "{play.current.land.title}.png"
  canvas = document.element("canvas#painting")
  picture = await canvas.blob("image/png") else {
    toasts.show("This browser couldn't make a file of the painting.", kind: :error)
    return
  }

  Files.download(File([picture], name, type: "image/png"))
}

fn keep_printed(canvas: HTMLCanvasElement) {
  play.print_onto(canvas)
  canvas.on_contextrestored(_ => play.print_onto(canvas))
}

// A finger clicks whatever it's lifted from, even a button that appeared beneath it. A key's click
// has no count, and app.stet keeps an early Space from making one.
fn is_deliberate(click: PointerEvent) -> Bool {
  click.click_count == 0 or not play.is_press_left_over
}

// This is laid out unseen while the view rises, so that the camera can end exactly where it hangs.
pub view Gallery(frame: Area) {
  live title = play.current.land.title
  live contents = tally.contents(play.current.run.strokes.size)

  <section class="gallery dark" class.hung={play.is_hung}>
    <div class="wall">
      <div
        class="mount light"
        style.width="min(100cqw, {100.0 * frame.size().x / frame.size().y}cqh)"
      >
        <Zoomable label="Your painting" most={4.0} wheel_zooms>
          <canvas
            id="painting"
            role="img"
            aria-label="An ink painting of {@contents}"
            on.mount={keep_printed(element)}
          ></canvas>
        </Zoomable>
      </div>
    </div>
    <footer>
      <div class="label">
        <h2>{@title}</h2>
        <p class="contents">{@contents}</p>
        <p class="craft">{tally.craft(play.current.run.strokes)}</p>
        <p class="best">
          "Your longest run: {play.longest_run.value.with_noun("stroke", "strokes")}"
        </p>
        <p class="kept">
          if play.kept_as is none { "Couldn't keep this painting" } else { "Kept in your album" }
        </p>
      </div>
      <div class="row" class.waiting={not play.has_buttons}>
        <button
          class="primary"
          autofocus={play.has_buttons}
          on.click={if is_deliberate(event) { play.begin(play.current.land.seed) }}
        >
          "Jump again"
        </button>
        <button on.click={if is_deliberate(event) { play.begin(play.random_seed()) }}>
          "New landscape"
        </button>
        <button on.click={if is_deliberate(event) { await save_picture() }}>
          "Save picture"
        </button>
      </div>
    </footer>
    <toasts.ToastList/>
  </section>
}
