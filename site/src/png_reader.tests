// A helper that reads a PNG which a canvas has made, so that a test can look at a saved picture.
import cursor/low_bits { Reader }

// Each row is the number of its filter, and then four bytes for each pixel.
pub type Picture { pub readonly width: Int, pub readonly height: Int, rows: List<u8> }

pub fn Picture.from_png(file: [u8]) -> Picture {
  expect file[1..4] == "PNG".bytes
  expect file[24..29] == [8, 6, 0, 0, 0]  // That's RGBA, with 8 bits each and no interlacing.

  var packed = List<u8>(), at = 8
  while at < file.size {
    size = number_at(file, at)
    if file[at + 4..at + 8] == "IDAT".bytes { packed.extend(file[at + 8..at + 8 + size]) }
    at += size + 12
  }

  var picture = Picture {
    width: number_at(file, 16),
    height: number_at(file, 20),
    rows: inflate(packed[2..]),
  }

  for y in 0..picture.height { picture.unfilter(y) }
  picture
}

pub fn Picture.red(self, x: Int, y: Int) -> Int { @rows[@offset(x, y)] }
pub fn Picture.green(self, x: Int, y: Int) -> Int { @rows[@offset(x, y) + 1] }

fn Picture.offset(self, x: Int, y: Int) -> Int { y * (@width * 4 + 1) + 1 + x * 4 }

fn number_at(file: [u8], at: Int) -> Int { file.be32(at) else panic("the file is cut short") }

fn Picture.unfilter(edit self, y: Int) {
  (start, pitch) = (@offset(0, y), @width * 4 + 1)
  filter = @rows[start - 1]
  for at in start..@offset(@width, y) {
    left: Int = if at - 4 >= start { @rows[at - 4] } else { 0 }
    above: Int = if y > 0 { @rows[at - pitch] } else { 0 }
    guess = match filter {
      0 => 0
      1 => left
      2 => above
      3 => (left + above) / 2
      else => paeth(left, above, if y > 0 and at - 4 >= start { @rows[at - pitch - 4] } else { 0 })
    }

    @rows[at] = u8.wrap(guess + @rows[at])
  }
}

fn paeth(left: Int, above: Int, corner: Int) -> Int {
  [left, above, corner].min_by(it => (left + above - corner - it).abs()) else left
}

// The rest follows RFC 1951.

// `counts` is how many codes there are of each length, and `symbols` is in the order of the codes.
data Huffman { counts: List<Int>, symbols: List<Int> }

fn Huffman.new(lengths: [Int]) -> Huffman {
  Huffman {
    counts: List.filled_by(16, length => lengths.count(it => it == length)),
    symbols: List
      .filled_by(lengths.size, symbol => symbol)
      .filter(symbol => lengths[symbol] > 0)
      .sorted_by(symbol => lengths[symbol]),
  }
}

fn Huffman.next(self, edit bits: Reader) -> Int {
  var rank = 0, passed = 0
  for count in @counts[1..] {
    rank = rank * 2 + bits.unsigned(1)
    if rank < count { return @symbols[passed + rank] }
    rank -= count
    passed += count
  }

  panic("no symbol has this code")
}

fn fixed_codes() -> (Huffman, Huffman) {
  lengths = List.filled(144, 8) + List.filled(112, 9) + List.filled(24, 7) + List.filled(8, 8)
  (Huffman(lengths), Huffman(List.filled(30, 5)))
}

const header_order = [16, 17, 18, 0, 8, 7, 9, 6, 10, 5, 11, 4, 12, 3, 13, 2, 14, 1, 15]

fn read_codes(edit bits: Reader) -> (Huffman, Huffman) {
  literal_count = 257 + bits.unsigned(5)
  distance_count = 1 + bits.unsigned(5)
  var header_lengths = List.filled(header_order.size, 0), lengths = List<Int>()
  for i in 0..4 + bits.unsigned(4) { header_lengths[header_order[i]] = bits.unsigned(3) }

  header = Huffman(header_lengths)
  while lengths.size < literal_count + distance_count {
    symbol = header.next(edit bits)
    match symbol {
      16 => lengths.grow_by(3 + bits.unsigned(2), lengths[lengths.size - 1])
      17 => lengths.grow_by(3 + bits.unsigned(3), 0)
      18 => lengths.grow_by(11 + bits.unsigned(7), 0)
      else => lengths.push(symbol)
    }
  }

  (Huffman(lengths[..literal_count]), Huffman(lengths[literal_count..]))
}

// After the first two groups of codes, each group has one more extra bit than the last.
fn with_extra_bits(edit bits: Reader, code: Int, group: Int) -> Int {
  extra = code / group - 1
  if extra <= 0 { code } else { ((group + code % group) << extra) + bits.unsigned(extra) }
}

fn inflate(packed: [u8]) -> List<u8> {
  var bits = low_bits.reader(packed), bytes = List<u8>(), is_last = false
  while not is_last {
    is_last = bits.unsigned(1) == 1
    match bits.unsigned(2) {
      0 => {
        _ = bits.align()
        for _ in 0..bits.unsigned(32) % 65_536 { bytes.push(u8(bits.unsigned(8))) }
      }
      1 => inflate_block(edit bits, fixed_codes(), edit bytes)
      else => {
        codes = read_codes(edit bits)
        inflate_block(edit bits, codes, edit bytes)
      }
    }
  }

  bytes
}

fn inflate_block(edit bits: Reader, codes: (Huffman, Huffman), edit bytes: List<u8>) {
  (literals, distances) = codes
  loop {
    symbol = literals.next(edit bits)
    if symbol == 256 { return }
    if symbol < 256 {
      bytes.push(u8(symbol))
      continue
    }

    length = if symbol == 285 { 258 } else { 3 + with_extra_bits(edit bits, symbol - 257, 4) }
    code = distances.next(edit bits)
    distance = 1 + with_extra_bits(edit bits, code, 2)
    for _ in 0..length { bytes.push(bytes[bytes.size - distance]) }
  }
}
