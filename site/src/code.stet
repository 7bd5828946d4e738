// A recipe as letters and digits, for a link or for the browser to keep. It's these bytes in
// base32, with each number's high byte first:
//
//     1 byte     the format, which is 2 if any flow was eased off, and otherwise 1
//     1          how many strikes there are
//     4          the outline's seed
//     21 each    a strike: its mineral and feed in one byte, then x, y, angle, force and seed
//     4          the CRC-32 of all that
//
// In format 2, a strike's mineral and feed are the low 5 bits of two bytes. The other 11 are the
// tick at which it was eased off, or 0 if it wasn't. A third byte would take a link past 300.
//
// Floats keep all their bits, since the least change may send a crack another way. Codes that have
// been sent must always open, so a new layout needs a new format beside these.
import codec
import crc
import shading { vec2 }
import ./feed { Feed }
import ./fracture { Blow }
import ./minerals { Mineral }
import ./outline { Outline }
import ./recipe { Recipe, Strike }

const head_size = 6
const blow_size = 20
const checksum_size = 4
const unpadded = codec.Base32Options { hex: false, padded: false }

// There's only one for each stone, so that it always has the same link.
fn format_for(recipe: Recipe) -> u8 {
  if recipe.strikes.any(strike => strike.eased_at is not none) { 2 } else { 1 }
}

fn strike_size(format: u8) -> Int {
  blow_size + if format == 1 { 1 } else { 2 }
}

pub fn write(recipe: Recipe) -> Text {
  claim if recipe.strikes.size <= 8 { result.size <= 300 }
  claim every character in result.bytes { character is 'A'..='Z' | '0'..='9' }

  format = format_for(recipe)
  var bytes: List<u8> = [format, u8(recipe.strikes.size)]
  bytes.put_be32(recipe.outline.seed.bits())
  for done, strike in recipe.strikes {
    invariant bytes.size == head_size + done * strike_size(format)

    put_strike(edit bytes, strike, format)
  }

  bytes.put_be32(crc.crc32(0, bytes))
  codec.base32_with(bytes, unpadded)
}

fn put_strike(edit bytes: List<u8>, strike: Strike, format: u8) {
  Blow { at, angle, force, seed } = strike.blow
  supply = (strike.eased_at else 0) * 32 + Int(strike.mineral) * 4 + Int(strike.feed)
  if format == 1 { bytes.push(u8(supply)) } else { bytes.put_be16(u16(supply)) }
  bytes.put_be32(at.x.bits())
  bytes.put_be32(at.y.bits())
  bytes.put_be32(angle.bits())
  bytes.put_be32(force.bits())
  bytes.put_be32(u32(seed))
}

// This is none if the code is cut short, has been changed, or describes an impossible stone.
pub fn read(code: Str) -> Recipe? {
  claim if result is some(recipe) { recipe.is_possible() }

  bytes = try codec.from_base32_exact(code, unpadded)
  format = try bytes.get(0)
  end = head_size + Int(try bytes.get(1)) * strike_size(format)
  if bytes.size != end + checksum_size { return none }
  if bytes.be32(end) != crc.crc32(0, bytes[..end]) { return none }

  var recipe = Recipe { outline: Outline { seed: try float_at(bytes, 2) }, strikes: [] }
  for at in head_size..end by strike_size(format) {
    recipe.strikes.push(try strike_at(bytes, at, format))
  }

  if format == format_for(recipe) and recipe.is_possible() { recipe } else { none }
}

fn strike_at(bytes: [u8], from: Int, format: u8) -> Strike? {
  supply: Int = if format == 1 { bytes[from] } else { try bytes.be16(from) }
  at = from + strike_size(format) - blow_size
  Strike {
    mineral: try Mineral.all.get(supply % 32 / 4),
    feed: try Feed.all.get(supply % 4),
    eased_at: if supply < 32 { none } else { supply / 32 },
    blow: Blow {
      at: vec2(try float_at(bytes, at), try float_at(bytes, at + 4)),
      angle: try float_at(bytes, at + 8),
      force: try float_at(bytes, at + 12),
      seed: try bytes.be32(at + 16),
    },
  }
}

fn float_at(bytes: [u8], at: Int) -> F32? { F32.from_bits(try bytes.be32(at)) }
