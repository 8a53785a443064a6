// The title, which stands beside a jumper who is showing how it's done.
import ./address
import ./game_loop

pub fn key_down(event: KeyEvent) {
  if event.key != " " { return }
  event.prevent_default()
  game_loop.step_in()
}

pub view Welcome() {
  <section class="welcome">
    <h1>"Two Ropes " <span>"Paint a"</span> " Mountain"</h1>
    <p>"Double Dutch, with the ropes soaked in ink. Every jump you land is a brushstroke."</p>
    <dl>
      <dt>"Aim"</dt>
      <dd>"at the faint mark on the paper"</dd>
      <dt>"Press"</dt>
      <dd>"to spring, as the ring turns red"</dd>
      <dt>"Let go"</dt>
      <dd>"to come down and paint"</dd>
    </dl>
    <div class="row">
      <StepIn/>
      // Anywhere else on the title, Space steps in.
      <button on.keydown={event.stop_propagation()} on.click={address.open_album()}>"Album"</button>
    </div>
    <small>"Use a mouse or a finger. Space alone works too, and aims for you."</small>
  </section>
}

pub view StepIn(has_focus: Bool = true) {
  <button class="primary" autofocus={has_focus} on.click={game_loop.step_in()}>"Step in"</button>
}
