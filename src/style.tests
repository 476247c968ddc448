expect pack(Style {}) == 0
expect pack(Style { foreground: :indexed(0) }) != pack(Style {})
expect pack(Style { background: :rgb15(31, 0, 1), bold: true }) == 0xfc01_0000_01

expect Color.nearest(255, 0, 128) == :rgb15(31, 0, 16)
expect Color.nearest(255, 0, 128).rgb24() == (255, 0, 132)
expect Color.indexed(9).rgb24() is none

test "a color that has been rounded rounds to itself" {
  level = u8(each(0..32))
  expect nearest_level(brightness(level)) == level
}
