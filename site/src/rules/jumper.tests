// Springs, lets go after `held` ticks, and counts the ticks until the landing.
fn ticks_aloft(held: Int) -> Int {
  var jumper = Jumper(), ticks = 0
  jumper.press()
  while jumper.motion != :standing {
    if ticks == held { jumper.release() }
    jumper.tick()
    ticks += 1
  }

  ticks
}

test "a tap is a whole jump, of 236 ticks up and 200 down" {
  expect ticks_aloft(0) == 436 and ticks_aloft(200) == 436
}

test "holding on floats, and letting go comes down" { expect ticks_aloft(336) == 336 + 180 }

test "nobody floats for ever, or bounces without a new press" { expect ticks_aloft(99_999) == 1236 }

test "a press on the way down springs again from the landing, unless it's let go" {
  is_let_go = each(false, true)
  var jumper = Jumper()
  jumper.press()
  jumper.release()
  for _ in 0..400 { jumper.tick() }
  jumper.press()
  if is_let_go { jumper.release() }
  for _ in 0..36 { jumper.tick() }
  expect not jumper.is_airborne()
  jumper.tick()
  expect jumper.is_airborne() == not is_let_go
}
