// Each letter stands for a row. A band is shown as its rows, and how far down they moved.
fn moves(before: Str, after: Str) -> Text {
  found = find_moved(before.bytes.map(byte => u64(byte)), after.bytes.map(byte => u64(byte)))
  found.map(band => "{after[band.to..band.to + band.height]} {band.to - band.from}").join(", ")
}

test moves {
  "abcd", "abcd"         => ""
  "abcd", "wxyz"         => ""
  "TabcS", "TbcdS"       => "bc -1"
  "TabcS", "TzabS"       => "ab 1"
  "abcdefgh", "ghstuvwx" => "gh -6"
  "abcdefgh", "bcxdyzef" => "bc -1, ef 2"
  "abcdefgh", "acdfghxy" => "cd -1, fgh -2"
}

test "of bands that cross, the one with more rows is kept" {
  expect moves("abcde", "eabcd") == "abcd 1"
  expect moves("abcde", "bcdea") == "bcde -1"
  expect moves("abcde", "ebcda") == ""
}

test "a band takes in the repeated rows around one that's unique" {
  expect moves("ababzabab", "babzabab.") == "babzabab -1"
  expect moves("a.b.c.d.", "b.c.d.e.") == "b.c.d. -2"
}

test "a band is found where every row repeats" {
  expect moves("abcdabcd", "bcdebcde") == "bcd -1, bcd -1"
  expect moves("abcd-abcd", "bcde-zabc") == "bcd -1, abc 1"
  expect moves("abbaabab", "bbaababb") == "bbaabab -1"
}

type Digest = u64 where it < 6

test "bands hold equal rows, and keep their order" (before: List<Digest>, after: List<Digest>) {
  var from = 0, to = 0
  for band in find_moved(before.map(row => u64(row)), after.map(row => u64(row))) {
    expect band.from >= from and band.to >= to and band.from != band.to and band.height > 0
    (from, to) = (band.from + band.height, band.to + band.height)
    expect before[band.from..from] == after[band.to..to]
  }
}
