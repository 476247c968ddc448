fn Row.shown(self) -> Text {
  var out = ""
  @add_text(0, @cells.size, edit out)
  out
}

fn two_wide_characters() -> Row {
  var row = Row.new(4)
  row.put_char(0, '日', true, 7)
  row.put_char(2, '本', true, 7)
  row
}

test "overwriting either half of a wide character blanks the other, in its own style" {
  (column, expected) = each((0, "x 本"), (1, " x本"), (2, "日x "), (3, "日 x"))
  var row = two_wide_characters()
  _ = row.put_text(column, 4, "x", 0)
  expect row.shown() == expected
  expect row.cells.count(cell => cell.style_bits() == 7) == 3
}

test "a wide character can land across two others" {
  var row = two_wide_characters()
  row.put_cluster(1, "🇫🇷", true, 0)
  expect row.shown() == " 🇫🇷 "
}

test "overwritten clusters are dropped, and those in use are kept" {
  var row = Row.new(3)
  row.put_cluster(2, "e\u{301}", false, 0)
  for n in 0..50 {
    row.put_cluster(0, "{n % 10}\u{20e3}", true, 0)
    expect row.shown() == "{n % 10}\u{20e3}e\u{301}"
    expect row.clusters.count() <= 6
  }
}
