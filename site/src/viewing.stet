// Hangs a painting that was made at another time.
import browser
import locale
import widgets/dialog
import widgets/toasts
import ./address
import ./album/painting { Painting }
import ./album/shelf
import ./area { Area }
import ./gallery { Gallery }
import ./game_loop
import ./scene/reprint
import ./welcome { StepIn }

pub view FromAlbum(id: Str) {
  var found = shelf.find(id)

  if @found is some(entry) {
    <Rehung made={entry.made}>
      view notes() {
        <p class="kept">
          {locale.moment_date(entry.kept_at)}
          if entry.is_from_friend { " · " <span>"From a friend"</span> }
        </p>
      }
      view last_button() {
        <button class="unguarded" on.click={ask_to_remove(id)}>"Remove"</button>
      }
    </Rehung>
  } else {
    <section class="notice dark">
      <h1>"This painting isn't in your album"</h1>
      <p>"It has been removed, can't be read, or was kept in another browser."</p>
      <button class="primary" autofocus on.click={address.return_to_album()}>"Album"</button>
    </section>
  }
}

action ask_to_remove(id: Text) {
  skip if running

  is_agreed = await dialog.confirm(
    "Remove this painting?",
    detail: "It will be gone from your album for good.",
    accept: "Remove",
    is_destructive: true,
  )

  if not is_agreed { return }
  if not await shelf.remove(id) {
    toasts.show("This browser couldn't remove the painting.", kind: :error)
  } else if address.screen == :kept(id) {
    address.return_to_album()
  }
}

pub view FromLink(code: Str) {
  live found = Painting.from_code(code)

  if @found is some(made) {
    <FromFriend made={made}/>
  } else {
    <section class="notice dark">
      <h1>"This link is damaged"</h1>
      <p>
        "Part of it was lost or changed on the way. Ask for it again, or paint one of your own."
      </p>
      <StepIn/>
    </section>
  }
}

view FromFriend(made: Painting) {
  var is_in_album = false
  var is_refused = false

  task follow_album {
    restart on shelf.revision

    @is_in_album = shelf.has(made)
  }

  fn keep() {
    if not shelf.has(made) { @is_refused = shelf.keep(made, is_from_friend: true) is none }
  }

  <Rehung made={made}>
    view notes() {
      if @is_refused and not @is_in_album {
        <p class="kept refused" role="alert">"Couldn't keep this painting"</p>
      }
    }
    view last_button() {
      <button class="unguarded" aria-disabled={@is_in_album} on.click={keep()}>
        if @is_in_album { "In your album" } else { "Keep" }
      </button>
    }
  </Rehung>
}

view Rehung(made: Painting, notes: view(), last_button: view()) {
  var frame: Area? = none

  fn keep_printed(canvas: HTMLCanvasElement) {
    loop {
      @frame = await reprint.print_onto(canvas, made)
      _ = await canvas.next_contextrestored()
      @frame = none
    }
  }

  <Gallery made={made} frame={@frame} notes={notes} last_buttons={last_button}>
    view picture() {
      <canvas id="painting" on.mount={await keep_printed(element)}></canvas>
    }
    view first_buttons() {
      <button class="primary unguarded" autofocus on.click={game_loop.begin(made.seed)}>
        "Jump this landscape"
      </button>
    }
  </Gallery>
}
