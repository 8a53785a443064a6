import ../point { units }

// Plays well for a while, a millisecond at a time, and looks at each moment.
fn watch(look: fn(Session)) {
  var play = Session(1)
  while play.run.beat < 10 {
    play.demonstrate()
    play.advance(1.0)
    look(play)
  }
}

test "no flourish puts a foot below the height that the rules go by" {
  watch(play => {
    pose = of(play)
    expect pose.legs.0.tip.y <= -2.999 and pose.legs.1.tip.y <= -2.999
  })
}

test "a somersault is only turned high up, and between ropes" {
  var has_turned = false
  watch(play => {
    if angle(play).cos() < 0.0 {
      has_turned = true
      expect units(play.run.jumper.height()) > 20.0 and 30 < play.run.phase < 500
    }
  })

  expect has_turned
}
