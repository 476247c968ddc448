// The colors that a painter sends in place of a frame's.

import ./style { Color, Style }

// How many colors a terminal has. With `palette256`, an RGB color becomes the nearest of entries
// 16 to 255 of xterm's palette. With `no_color`, every color becomes the default.
pub type Colors = full | palette256 | no_color

pub fn map_style(style: Style, colors: Colors) -> Style {
  Style {
    ..style,
    foreground: map_color(style.foreground, colors),
    background: map_color(style.background, colors),
  }
}

fn map_color(color: Color, colors: Colors) -> Color {
  match colors {
    :full => color
    :palette256 => if color.rgb24() is some(rgb) { :indexed(nearest_entry(rgb)) } else { color }
    :no_color => :default
  }
}

// Entries 16 to 231 are a cube of these levels, and the rest are the grays 8, 18 and so on to 238.
const cube_levels: [u8; 6] = [0, 95, 135, 175, 215, 255]

// A tie goes to the lowest index.
fn nearest_entry(rgb: (u8, u8, u8)) -> u8 {
  (red, green, blue) = (nearest_step(rgb.0), nearest_step(rgb.1), nearest_step(rgb.2))
  in_cube = (cube_levels[red], cube_levels[green], cube_levels[blue])

  // The nearest gray is the one nearest to the mean of the three.
  gray = ((Int(rgb.0) + Int(rgb.1) + Int(rgb.2) - 10) / 30).clamp(0, 23)
  level = u8(8 + 10 * gray)
  if distance(rgb, (level, level, level)) < distance(rgb, in_cube) {
    u8(232 + gray)
  } else {
    u8(16 + 36 * red + 6 * green + blue)
  }
}

table nearest_step(value: u8) -> Int {
  0..=47    => 0
  48..=115  => 1
  116..=155 => 2
  156..=195 => 3
  196..=235 => 4
  else      => 5
}

fn distance(a: (u8, u8, u8), b: (u8, u8, u8)) -> Int {
  (red, green, blue) = (Int(a.0) - b.0, Int(a.1) - b.1, Int(a.2) - b.2)
  red * red + green * green + blue * blue
}
