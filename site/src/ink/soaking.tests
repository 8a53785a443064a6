import ../rules/spot { Spot }

test "a stroke begins to show at once, and has soaked in within a third of a second" {
  (count, frame_ms) = (each(1, 9, 33), each(8, 100))
  land = Landscape(1)
  made = List.filled(count, Stroke { spot: Spot { x: 0, y: 0 }, clearance: 830, is_on_mark: true })
  var wet = WetInk()
  _ = wet.dry(land, made[..count - 1])

  var laid = wet.soak(land, made, F64(frame_ms))
  expect not laid.is_empty() and not wet.dabs.is_empty()
  for _ in 1..333 / frame_ms { laid.append(wet.soak(land, made, F64(frame_ms))) }
  expect laid == strokes.dabs(land, count - 1, made[count - 1])
}
