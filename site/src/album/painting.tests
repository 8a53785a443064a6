const two_strokes = Painting {
  seed: 512,
  village: :town,
  strokes: [
    Stroke { spot: Spot { x: 780_123, y: 500_456 }, clearance: 830, is_on_mark: true },
    Stroke { spot: Spot { x: field_width, y: field_height }, clearance: 1000, is_on_mark: false },
  ],
}

// This was worked out apart from the page. If it fails, so will the links that have been sent.
expect two_strokes.code() == "AAACAAAXzrcei6M-AEk-AFJlw-g.6d0c9ef0"

test "a code's first byte is its village, once the painting has a rooftop" {
  (village, start) = each((Village.town, "AAACAA"), (:hamlet, "AQACAA"), (:monastery, "AgACAA"))
  count = each(21, 22)
  made = Painting(Landscape(512, village: village), List.filled(count, two_strokes.strokes[0]))
  expect made.code().starts_with(if count == 22 { start } else { "AAACAA" })
  expect Painting.from_code(made.code()) == made
}

test "a code gives back its painting, and nothing once it's damaged" (
  made: Painting,
  at: u16,
  byte: u8,
) {
  code = made.code()
  expect Painting.from_code(code) == made
  expect Painting.from_code(code.bytes[..at % code.size]) is none

  var changed = code.into_bytes()
  changed[at % code.size] = byte
  expect (Painting.from_code(changed) is none) == (changed != code.bytes)
}

test "numbers that no run could make are refused, even with a good checksum" {
  numbers: List<u32> = each(
    [],
    [0, 0, 0],
    [100_000, 0, 0],
    [7, 0],
    [0x0100_0000] + List.filled(44, u32(0)),
    [0x0100_0007] + List.filled(42, u32(0)),
    [0x0300_0007] + List.filled(44, u32(0)),
    [7, 4_800_002, 0],
    [7, 0, 1_350_001 * 1024],
    [7, 0, 1001],
    [7, 0, 0, 0xffff_ffff, 0xffff_ffff],
  )

  var words = List<u8>()
  for number in numbers { words.put_be32(number) }
  expect Painting.from_code(checksum.wrap(words)) is none
}
