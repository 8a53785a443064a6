import ./session { Session }

test "one jump and a trip are each heard once, in order" {
  var play = Session(1), sounds = List<Sound>()
  play.press()
  play.release()
  for _ in 0..200 {
    heard = Heard(play.run)
    play.advance(16.0)
    sounds.append(sounds_since(heard, play.run))
  }

  expect sounds == [:slap, :pluck(196.0, true), :clack, :gong]
}
