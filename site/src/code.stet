// A recipe as letters and digits, for a link or for the browser to keep. It's these bytes in
// base32, with each number's high byte first:
//
//     1 byte     the format, which is 1
//     1          how many strikes there are
//     4          the outline's seed
//     21 each    a strike: its mineral and feed in one byte, then x, y, angle, force and seed
//     4          the CRC-32 of all that
//
// Floats keep all their bits, since the least change may send a crack another way. Codes that have
// been sent must always open, so a new layout needs a new format beside this one.
import codec
import crc
import shading { vec2 }
import ./feed { Feed }
import ./fracture { Blow }
import ./minerals { Mineral }
import ./outline { Outline }
import ./recipe { Recipe, Strike }

const format: u8 = 1
const head_size = 6
const strike_size = 21
const checksum_size = 4
const unpadded = codec.Base32Options { hex: false, padded: false }

pub fn write(recipe: Recipe) -> Text {
  claim if recipe.strikes.size <= 8 { result.size <= 300 }
  claim every character in result.bytes { character is 'A'..='Z' | '0'..='9' }

  var bytes: List<u8> = [format, u8(recipe.strikes.size)]
  bytes.put_be32(recipe.outline.seed.bits())
  for done, strike in recipe.strikes {
    invariant bytes.size == head_size + done * strike_size

    put_strike(edit bytes, strike)
  }

  bytes.put_be32(crc.crc32(0, bytes))
  codec.base32_with(bytes, unpadded)
}

fn put_strike(edit bytes: List<u8>, strike: Strike) {
  Blow { at, angle, force, seed } = strike.blow
  bytes.push(u8(Int(strike.mineral) * 4 + Int(strike.feed)))
  bytes.put_be32(at.x.bits())
  bytes.put_be32(at.y.bits())
  bytes.put_be32(angle.bits())
  bytes.put_be32(force.bits())
  bytes.put_be32(u32(seed))
}

// This is none if the code is cut short, has been changed, or describes an impossible stone.
pub fn read(code: Str) -> Recipe? {
  claim if result is some(recipe) { recipe.is_possible() }

  bytes = try codec.from_base32_exact(code, unpadded)
  end = head_size + Int(try bytes.get(1)) * strike_size
  if bytes[0] != format or bytes.size != end + checksum_size { return none }
  if bytes.be32(end) != crc.crc32(0, bytes[..end]) { return none }

  var recipe = Recipe { outline: Outline { seed: try float_at(bytes, 2) }, strikes: [] }
  for at in head_size..end by strike_size { recipe.strikes.push(try strike_at(bytes, at)) }
  if recipe.is_possible() { recipe } else { none }
}

fn strike_at(bytes: [u8], at: Int) -> Strike? {
  Strike {
    mineral: try Mineral.all.get(bytes[at] / 4),
    feed: try Feed.all.get(bytes[at] % 4),
    blow: Blow {
      at: vec2(try float_at(bytes, at + 1), try float_at(bytes, at + 5)),
      angle: try float_at(bytes, at + 9),
      force: try float_at(bytes, at + 13),
      seed: try bytes.be32(at + 17),
    },
  }
}

fn float_at(bytes: [u8], at: Int) -> F32? { F32.from_bits(try bytes.be32(at)) }
