expect u64(Cell.blank(0)) == 0x20

test "each field is where the diagram says" {
  style = Style { foreground: :indexed(0xab), background: :rgb15(31, 31, 31), strike: true }
  expect u64(Cell.of_char('日', :wide, pack(style))) == 0xffff_01ab_80_4065e5
  expect u64(Cell.of_cluster(5, :narrow, 0)) == 0x20_0005
}

test "the last character isn't mistaken for a cluster" {
  expect Cell.of_char('\u{10ffff}', :narrow, 0) != Cell.of_cluster(0x10ffff, :narrow, 0)
}
