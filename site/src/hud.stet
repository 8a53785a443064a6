// What's written over the game while it's being played.
import ./ink/strokes { Finish }
import ./play
import ./rules/tempo { Subject, subject_at }
import ./speaker { SoundButton }

table verdict(finish: Finish, is_on_mark: Bool) -> Str {
  :full | true  => "Full and true"
  :full | false => "Full, but off the mark"
  :thin | true  => "A little thin"
  :thin | false => "Thin, and off the mark"
  :dry  | true  => "Dry and ragged"
  :dry  | false => "Dry, and off the mark"
}

pub view Hud() {
  live count = play.current.run.strokes.size
  live latest = play.current.run.strokes.last()
  live streak = play.current.streak()

  <header class="hud">
    <div>
      <p class="count">
        <b>"{@count}"</b> if @count == 1 { " stroke" } else { " strokes" }
      </p>
      if @latest is some(stroke) {
        <p class="verdict" key={@count}>
          {verdict(strokes.finish(stroke.clearance), stroke.is_on_mark)}
          if @streak > 1 { <b>" × {@streak}"</b> }
        </p>
      }
    </div>
    <ol class="subjects" aria-label="What the ropes are painting">
      for subject in Subject.all {
        <li aria-current={subject == subject_at(@count)}>{subject.title}</li>
      }
    </ol>
  </header>
  <Hint/>
  <SoundButton/>
}

view Hint() {
  live status = play.current.status
  live is_learning = play.current.run.strokes.size < 4
  live is_airborne = play.current.run.jumper.is_airborne()
  live is_waiting_at_cue = play.current.is_waiting_at_cue()

  <p class="hint">
    match @status {
      :not_begun => "Aim at the dashed mark. Press to spring, and let go to come down."
      :paused => "Paused. Press to carry on."
      :jumping if @is_waiting_at_cue => "Spring when you're ready."
      :jumping if @is_learning and @is_airborne => "Let go to come down."
      :jumping if @is_learning => "Aim at the next mark, and spring as the ring turns red."
      :tripped => "Caught by the rope!"
      else => {}
    }
  </p>
}
