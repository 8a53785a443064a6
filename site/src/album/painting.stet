// All that it takes to paint a picture again, and the code that stands for it in a link and in the
// album. Old links have to go on working, so the code's layout mustn't change.
import ../land/landscape { Landscape, Seed }
import ../land/villages { Village }
import ../rules/game { Stroke }
import ../rules/jumper { Lift }
import ../rules/spot { Spot, field_height, field_width }
import ../rules/tempo { Subject }
import ./checksum

// A painting that ends before the rooftops always says :town, so that one picture has one code.
pub data Painting { seed: Seed, village: Village, strokes: List<Stroke> }
  where village == :town or has_rooftops(strokes)

fn has_rooftops(strokes: [Stroke]) -> Bool { strokes.size > Subject.rooftop.first_beat }

pub fn Painting.new(land: Landscape, strokes: [Stroke]) -> Painting {
  claim result.seed == land.seed and result.strokes == strokes
  claim result.village == (if strokes.size >= 22 { land.village } else { :town })

  village = if has_rooftops(strokes) { land.village } else { :town }
  Painting { seed: land.seed, village, strokes }
}

pub fn Painting.landscape(self) -> Landscape {
  claim result.seed == @seed and result.village == @village

  Landscape(@seed, village: @village)
}

// A code holds one 32-bit word for the landscape, and then two for each stroke. The first word's
// top byte is the village, and the rest is the seed.
const landscape_size = 4
const stroke_size = 8
const village_unit = 1 << 24

pub fn Painting.code(self) -> Text {
  claim Painting.from_code(result) == self
  claim if @strokes.size <= 150 { result.size <= 1615 }

  checksum.wrap(@packed())
}

pub fn Painting.from_code(code: [u8]) -> Painting? { unpacked(try checksum.unwrap(code)) }

pub proof fn damage_is_refused(made: Painting, size: Size, changed: [u8], at: Size) {
  claim if size < made.code().size { Painting.from_code(made.code().bytes[..size]) is none }
  claim if checksum.differ_only_at(made.code(), changed, at) { Painting.from_code(changed) is none }

  code = made.code()
  if size < code.size { checksum.cut_short_is_refused(code, size) }
  if checksum.differ_only_at(code, changed, at) { checksum.changed_is_refused(code, changed, at) }
}

// Before there were three villages, a code's first word was just its seed.
pub proof fn old_code_keeps_its_town(words: [u8], seed: Seed, strokes: List<Stroke>) {
  require words.size == 4 + strokes.size * 8 and big_endian(words[..4]) == seed
  require every beat, stroke in strokes { stroke_in(words, beat) == stroke }
  claim Painting.from_code(checksum.wrap(words)) == Painting { seed, village: :town, strokes }
}

fn Painting.packed(self) -> List<u8> {
  claim holds(result, self)

  var words = List<u8>()
  words.put_be32(u32(Int(@village) * village_unit + @seed))
  for stroke in @strokes {
    words.put_be32(u32(stroke.spot.x * 2 + (if stroke.is_on_mark { 1 } else { 0 })))
    words.put_be32(u32(stroke.spot.y * 1024 + stroke.clearance))
  }

  words
}

fn unpacked(words: [u8]) -> Painting? {
  claim every made: Painting { holds(words, made) == (result == made) }

  if words.size % stroke_size != landscape_size { return none }
  first: Int = try words.be32(0)
  (seed, village) = (try Seed.of(first % village_unit), try Village.all.get(first / village_unit))
  var strokes = List<Stroke>()
  for beat in 0..words.size / stroke_size { strokes.push(try stroke_in(words, beat)) }
  if village != :town and not has_rooftops(strokes) { return none }
  Painting { seed, village, strokes }
}

fn stroke_in(words: [u8], beat: Size) -> Stroke? {
  at = landscape_size + beat * stroke_size
  across: Int = try words.be32(at)
  down: Int = try words.be32(at + 4)
  if across / 2 > field_width or down / 1024 > field_height { return none }
  Stroke {
    spot: Spot { x: across / 2, y: down / 1024 },
    clearance: try Lift.of(down % 1024),
    is_on_mark: across % 2 == 1,
  }
}

spec fn holds(words: [u8], made: Painting) -> Bool {
  words.size == landscape_size + made.strokes.size * stroke_size
    and big_endian(words[..landscape_size]) == Int(made.village) * village_unit + made.seed
    and every beat, stroke in made.strokes { stroke_in(words, beat) == stroke }
}
