// Colors and styles as callers write them, and the 40 bits that they take in a cell.

// The brightness of red, green or blue. Five bits each is what a cell has room for.
pub type Level = u8 where it <= 31

// `default` is the terminal's own color, and `indexed` is an entry of its palette.
pub type Color = default | indexed(u8) | rgb15(Level, Level, Level)

// Rounds a 24-bit color to the nearest `rgb15`.
pub fn Color.nearest(red: u8, green: u8, blue: u8) -> Color {
  :rgb15(nearest_level(red), nearest_level(green), nearest_level(blue))
}

// Returns red, green and blue from 0 to 255, or none for a color that the terminal chooses.
pub fn Color.rgb24(self) -> (u8, u8, u8)? {
  :rgb15(red, green, blue) = self else return none
  (brightness(red), brightness(green), brightness(blue))
}

fn nearest_level(byte: u8) -> Level {
  claim (Int(brightness(result)) - Int(byte)).abs() <= 4

  u8((Int(byte) * 31 + 127) / 255)
}

fn brightness(level: Level) -> u8 { u8((Int(level) * 255 + 15) / 31) }

pub data Style {
  foreground: Color = :default,
  background: Color = :default,
  bold: Bool = false,
  dim: Bool = false,
  italic: Bool = false,
  underline: Bool = false,
  blink: Bool = false,
  inverse: Bool = false,
  hidden: Bool = false,
  strike: Bool = false,
}

// Chooses the parts of a Style that a restyle changes.
pub data Mask {
  foreground: Bool = false,
  background: Bool = false,
  bold: Bool = false,
  dim: Bool = false,
  italic: Bool = false,
  underline: Bool = false,
  blink: Bool = false,
  inverse: Bool = false,
  hidden: Bool = false,
  strike: Bool = false,
}

// From the lowest bit up: 8 flags, 16 bits of foreground and 16 of background.
pub type StyleBits = u64 where it < 1 << 40

pub fn foreground_bits(bits: StyleBits) -> u16 { u16.wrap(bits >> 8) }

pub fn background_bits(bits: StyleBits) -> u16 { u16.wrap(bits >> 24) }

const rgb_tag: u16 = 0x8000
const indexed_tag: u16 = 0x100

pub fn pack(style: Style) -> StyleBits {
  claim unpack(result) == style

  flag(style.bold, 0x01)
    | flag(style.dim, 0x02)
    | flag(style.italic, 0x04)
    | flag(style.underline, 0x08)
    | flag(style.blink, 0x10)
    | flag(style.inverse, 0x20)
    | flag(style.hidden, 0x40)
    | flag(style.strike, 0x80)
    | (u64(style.foreground.bits()) << 8)
    | (u64(style.background.bits()) << 24)
}

pub fn unpack(bits: StyleBits) -> Style {
  Style {
    foreground: Color.from_bits(foreground_bits(bits)),
    background: Color.from_bits(background_bits(bits)),
    bold: (bits & 0x01) != 0,
    dim: (bits & 0x02) != 0,
    italic: (bits & 0x04) != 0,
    underline: (bits & 0x08) != 0,
    blink: (bits & 0x10) != 0,
    inverse: (bits & 0x20) != 0,
    hidden: (bits & 0x40) != 0,
    strike: (bits & 0x80) != 0,
  }
}

pub fn Mask.all() -> Mask {
  claim pack_mask(result) == (1 << 40) - 1

  Mask {
    foreground: true,
    background: true,
    bold: true,
    dim: true,
    italic: true,
    underline: true,
    blink: true,
    inverse: true,
    hidden: true,
    strike: true,
  }
}

pub fn pack_mask(mask: Mask) -> StyleBits {
  flag(mask.bold, 0x01)
    | flag(mask.dim, 0x02)
    | flag(mask.italic, 0x04)
    | flag(mask.underline, 0x08)
    | flag(mask.blink, 0x10)
    | flag(mask.inverse, 0x20)
    | flag(mask.hidden, 0x40)
    | flag(mask.strike, 0x80)
    | flag(mask.foreground, 0xffff << 8)
    | flag(mask.background, 0xffff << 24)
}

fn flag(is_set: Bool, bits: StyleBits) -> StyleBits {
  if is_set { bits } else { 0 }
}

fn Color.bits(self) -> u16 {
  claim Color.from_bits(result) == self

  match self {
    :default => 0
    :indexed(index) => indexed_tag | u16(index)
    :rgb15(red, green, blue) => rgb_tag | (u16(red) << 10) | (u16(green) << 5) | u16(blue)
  }
}

fn Color.from_bits(bits: u16) -> Color {
  if (bits & rgb_tag) != 0 {
    :rgb15(u8((bits >> 10) & 31), u8((bits >> 5) & 31), u8(bits & 31))
  } else if (bits & indexed_tag) != 0 {
    :indexed(u8.wrap(bits))
  } else {
    :default
  }
}
