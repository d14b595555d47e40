// The colors of the printed map.
import extra/tui { Color }
import ./chart { Square }

pub data Tint { red: u8, green: u8, blue: u8 }

fn hex(code: u32) -> Tint {
  Tint { red: u8.wrap(code >> 16), green: u8.wrap(code >> 8), blue: u8.wrap(code) }
}

pub fn Tint.color(self) -> Color { :rgb(@red, @green, @blue) }

pub fn Tint.mix(self, other: Tint, percent: Int) -> Tint {
  require 0 <= percent <= 100

  Tint {
    red: mix_channel(@red, other.red, percent),
    green: mix_channel(@green, other.green, percent),
    blue: mix_channel(@blue, other.blue, percent),
  }
}

fn mix_channel(from: Int, to: Int, percent: Int) -> u8 { u8(from + (to - from) * percent / 100) }

pub const ink = hex(0x1c1410)
pub const white = hex(0xffffff)
pub const haze = hex(0xd2d0cc)
pub const cursor = hex(0xb0127c)
pub const ticked = hex(0x2d7d46)
pub const exposed = hex(0xd21f1f)
pub const missed = hex(0xd96b00)
pub const height_ink = hex(0x54422c)
pub const road_ink = hex(0xa02818)
pub const stream_ink = hex(0x1558c9)
pub const wave_ink = hex(0x4a86bd)
pub const wood_ink = hex(0x14691e)
pub const marsh_ink = hex(0x14666b)

// From green valleys to brown summits, for heights 1 to 9. They stay distinct in 256 colors.
const height_tints = [
  hex(0xb0d496),
  hex(0xc8e29a),
  hex(0xdceeb0),
  hex(0xf6f2ba),
  hex(0xf4dca6),
  hex(0xedc68e),
  hex(0xddae7c),
  hex(0xca926c),
  hex(0xb07a62),
]

// The background of a square.
pub fn wash(square: Square) -> Tint {
  match square.ground {
    :sea => hex(0x86b6de)
    :lake => hex(0xb4e2ee)
    :river => hex(0x9ccdf2)
    :field => height_tints[square.height - 1]
    :wood => height_tints[square.height - 1].mix(hex(0x5fa85a), 25)
    :marsh => height_tints[square.height - 1].mix(hex(0x6fb8ac), 50)
  }
}
