// A finished painting, hung on a wall.
import browser
import extra/zoomable { Zoomable }
import widgets/dialog
import widgets/toasts
import ./address
import ./album/painting { Painting }
import ./area { Area }
import ./land/landscape { Landscape }
import ./leftover_presses
import ./scene/replay
import ./tally

fn download_picture(title: Str) {
  name = "{title}.png"
  canvas = document.element("canvas#painting")
  picture = await canvas.blob("image/png") else {
    toasts.show("This browser couldn't make a file of the painting.", kind: :error)
    return
  }

  Files.download(File([picture], name, type: "image/png"))
}

// `picture` is a canvas whose id is "painting", and `frame` is none until that has been printed.
pub view Gallery(
  made: Painting,
  frame: Area?,
  picture: view(),
  notes: view(),
  first_buttons: view(),
  last_buttons: view(),
  is_hung: Bool = true,
  has_buttons: Bool = true,
) {
  var is_watching = false
  var uncopied_link: Text? = none
  live title = Landscape(made.seed).title
  live contents = tally.contents(made.strokes.size)
  live shape = frame.map(it => it.size().x / it.size().y) else 1.0

  fn copy_link() {
    link = address.link_to(made)
    if await Clipboard.write(link) {
      toasts.show("Link copied", kind: :success, duration: 2s)
    } else {
      @uncopied_link = link
    }
  }

  fn watch(canvas: HTMLCanvasElement) {
    document.on_keydown(event => if event.key == "Escape" { @is_watching = false })
    if frame is some(kept) { await replay.play(made, kept, canvas) }
    @is_watching = false
  }

  <section class="gallery dark" class.hung={is_hung}>
    <div class="wall">
      if frame is none { <p role="status">"Unrolling the painting…"</p> }
      <div
        class="mount light"
        hidden={frame is none}
        style.width="min(100cqw, {100.0 * @shape}cqh)"
      >
        <Zoomable label="Your painting" most={4.0} wheel_zooms>
          <div class="picture" role="img" aria-label="An ink painting of {@contents}">
            picture()
            if @is_watching {
              <canvas id="replay" on.mount={await watch(element)}></canvas>
            }
          </div>
        </Zoomable>
      </div>
    </div>
    <footer>
      <div class="label">
        <h2>{@title}</h2>
        <p class="contents">{@contents}</p>
        <p class="craft">{tally.craft(made.strokes)}</p>
        notes()
      </div>
      <div class="row" class.waiting={not has_buttons} on.mount={leftover_presses.guard(element)}>
        first_buttons()
        <button disabled={frame is none} on.click={await download_picture(@title)}>
          "Save picture"
        </button>
        <button on.click={await copy_link()}>"Copy link"</button>
        <button class="watch" disabled={frame is none} on.click={@is_watching = not @is_watching}>
          if @is_watching { "Stop" } else { "Watch it painted" }
        </button>
        <button on.click={address.open_album()}>"Album"</button>
        last_buttons()
      </div>
    </footer>
    if @uncopied_link is some(link) {
      <LinkToCopy link={link} on.close={@uncopied_link = none}/>
    }
    <toasts.ToastList/>
  </section>
}

view LinkToCopy(link: Str, on.close) {
  <dialog.Dialog aria-label="Copy this link" on.close={on.close()}>
    <div class="stack">
      <label>
        "This browser wouldn't copy the link, so here it is for you to copy."
        <input readonly autofocus value={link} on.mount={element.select()}/>
      </label>
      <button on.click={on.close()}>"Done"</button>
    </div>
  </dialog.Dialog>
}
