// The album's screen, which lists the paintings that are kept as small framed pictures.
import browser
import locale
import worker
import ./address
import ./album/entries { Entry, Order, arranged }
import ./album/painting { Painting }
import ./album/shelf
import ./ink/as_wasm
import ./ink/miniature { Miniature }
import ./land/landscape { Landscape }
import ./scene/drawing
import ./scene/signature
import ./welcome { StepIn }

// These outlast a visit to one painting, so that the album is as it was left.
var order = Order.newest
var last_chosen: Text? = none
var miniatures = Map<Text, Frozen<Miniature>>()

// That's a few screenfuls, and about 15 MB.
const most_miniatures = 100

pub view Album() {
  live stored = shelf.watched()
  live shown = arranged(@stored.contents.entries, @order)
  live unreadable = @stored.contents.unreadable_count

  task resume {
    id = @last_chosen.take() else return
    if shelf.is_stored(id) { Window.focus("kept-{id}") }
  }

  <section class="album dark">
    <header>
      <h1 tabindex="-1" autofocus>"Your album"</h1>
      if not @shown.is_empty() {
        <div class="segmented" role="group" aria-label="Order">
          for choice in Order.all {
            <button aria-pressed={@order == choice} on.click={@order = choice}>
              {choice.label}
            </button>
          }
        </div>
      }
      <div class="row">
        <button on.click={address.close_album()}>"Close"</button>
        if not @shown.is_empty() { <StepIn has_focus={false}/> }
      </div>
    </header>
    if @unreadable > 0 {
      <p class="unreadable" role="status">
        "{@unreadable.with_noun("painting", "paintings")} can't be read. "
        if @unreadable == 1 { "It's still stored." } else { "They're still stored." }
      </p>
    }
    if @shown.is_empty() {
      <div class="notice">
        <h2>"No paintings yet"</h2>
        <p>"Step in between the ropes, and what you paint will hang here."</p>
        <StepIn has_focus={false}/>
      </div>
    } else {
      <ul>
        for entry in @shown { <Framed entry={entry}/> }
      </ul>
    }
  </section>
}

view Framed(entry: Entry) {
  var is_in_view = false

  fn watch(item: HTMLElement) {
    IntersectionObserver(changes => {
      for change in changes { @is_in_view = change.is_intersecting }
    }).observe(item)
  }

  fn choose() {
    @last_chosen = entry.id
    address.open_kept(entry.id)
  }

  <li on.mount={watch(element)}>
    <button class="plain framed" id="kept-{entry.id}" on.click={choose()}>
      <span class="hook">
        if @is_in_view { <Picture id={entry.id} made={entry.made}/> }
      </span>
      <cite>{Landscape(entry.made.seed).title}</cite>
      <small>
        "{locale.moment_date(entry.kept_at)} · {entry.made.strokes.size.with_noun("stroke", "strokes")}"
      </small>
      if entry.is_from_friend { <small class="friend">"From a friend"</small> }
    </button>
  </li>
}

view Picture(id: Str, made: Painting) {
  var small = @miniatures.get(id)

  task paint {
    if @small is not none { return }
    source = made

    // A worker's script can't be loaded once the browser has gone offline.
    fresh = Frozen.of(await worker.run(() => as_wasm.miniature_of(source)) else Miniature(source))
    if @miniatures.size >= most_miniatures { @miniatures.clear() }
    @miniatures[id] = fresh
    @small = fresh
  }

  if @small is some(small) { <canvas on.mount={keep_drawn(element, small)}></canvas> }
}

fn keep_drawn(canvas: HTMLCanvasElement, small: Frozen<Miniature>) {
  draw(canvas, small.value)
  canvas.on_contextrestored(_ => draw(canvas, small.value))
}

fn draw(canvas: HTMLCanvasElement, small: Miniature) {
  canvas.width = small.width
  canvas.height = small.height
  pen = drawing.pen_for(canvas)
  stencil = ImageData(small.width, small.height)
  stencil.data.update((edit bytes) => {
    for i, opacity in small.ink { bytes[i * 4 + 3] = opacity }
  })

  pen.put_image_data(stencil, 0, 0)
  pen.global_composite_operation = :source_in
  pen.fill_style = drawing.ink
  pen.fill_rect(0, 0, small.width, small.height)
  pen.global_composite_operation = :destination_over
  pen.fill_style = drawing.paper
  pen.fill_rect(0, 0, small.width, small.height)

  pen.global_composite_operation = :source_over
  (corner, size) = (small.seal.from, small.seal.size())
  pen.image_smoothing_quality = :high
  pen.draw_image(signature.seal().canvas, corner.x, corner.y, size.x, size.y)
}
