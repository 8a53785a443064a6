// All that it takes to paint a picture again, and the code that stands for it in a link and in the
// album. Old links have to go on working, so the code's layout mustn't change.
import ../land/landscape { Seed }
import ../rules/game { Stroke }
import ../rules/jumper { Lift }
import ../rules/spot { Spot, field_height, field_width }
import ./checksum

pub data Painting { seed: Seed, strokes: List<Stroke> }

// A code holds one 32-bit word for the seed, and then two for each stroke.
const seed_size = 4
const stroke_size = 8

pub fn Painting.code(self) -> Text {
  claim Painting.from_code(result) == self
  claim if @strokes.size <= 150 { result.size <= 1615 }

  checksum.wrap(@packed())
}

pub fn Painting.from_code(code: [u8]) -> Painting? { unpacked(try checksum.unwrap(code)) }

pub proof fn damage_is_refused(made: Painting, size: Size, changed: [u8], at: Size) {
  claim if size < made.code().size { Painting.from_code(made.code().bytes[..size]) is none }
  claim if checksum.differ_only_at(made.code(), changed, at) { Painting.from_code(changed) is none }

  code = made.code()
  if size < code.size { checksum.cut_short_is_refused(code, size) }
  if checksum.differ_only_at(code, changed, at) { checksum.changed_is_refused(code, changed, at) }
}

fn Painting.packed(self) -> List<u8> {
  claim holds(result, self)

  var words = List<u8>()
  words.put_be32(u32(@seed))
  for stroke in @strokes {
    words.put_be32(u32(stroke.spot.x * 2 + (if stroke.is_on_mark { 1 } else { 0 })))
    words.put_be32(u32(stroke.spot.y * 1024 + stroke.clearance))
  }

  words
}

fn unpacked(words: [u8]) -> Painting? {
  claim every made: Painting { holds(words, made) == (result == made) }

  if words.size % stroke_size != seed_size { return none }
  var found = Painting { seed: try Seed.of(try words.be32(0)), strokes: [] }
  for beat in 0..words.size / stroke_size { found.strokes.push(try stroke_in(words, beat)) }
  found
}

fn stroke_in(words: [u8], beat: Size) -> Stroke? {
  at = seed_size + beat * stroke_size
  across: Int = try words.be32(at)
  down: Int = try words.be32(at + 4)
  if across / 2 > field_width or down / 1024 > field_height { return none }
  Stroke {
    spot: Spot { x: across / 2, y: down / 1024 },
    clearance: try Lift.of(down % 1024),
    is_on_mark: across % 2 == 1,
  }
}

spec fn holds(words: [u8], made: Painting) -> Bool {
  words.size == seed_size + made.strokes.size * stroke_size
    and big_endian(words[..seed_size]) == made.seed
    and every beat, stroke in made.strokes { stroke_in(words, beat) == stroke }
}
