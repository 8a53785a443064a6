// Hangs a painting that was made at another time.
import browser
import ./album/painting { Painting }
import ./area { Area }
import ./gallery { Gallery }
import ./play
import ./scene/sheet
import ./welcome { StepIn }

pub view FromLink(code: Str) {
  live found = Painting.from_code(code)

  if @found is some(made) {
    <Rehung made={made}/>
  } else {
    <section class="notice dark">
      <h1>"This link is damaged"</h1>
      <p>"Part of it was lost or changed on the way. Ask for it again, or paint one of your own."</p>
      <StepIn/>
    </section>
  }
}

view Rehung(made: Painting) {
  var frame: Area? = none

  fn keep_printed(canvas: HTMLCanvasElement) {
    loop {
      @frame = await sheet.reprint(made, canvas)
      _ = await canvas.next_contextrestored()
      @frame = none
    }
  }

  <Gallery made={made} frame={@frame}>
    view picture() { <canvas id="painting" on.mount={await keep_printed(element)}></canvas> }
    view notes() {}
    view first_buttons() {
      <button class="primary" autofocus on.click={play.begin(made.seed)}>"Jump this landscape"</button>
    }
  </Gallery>
}
