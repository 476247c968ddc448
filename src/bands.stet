// Finds the bands of rows that two frames share. A row is known here only by its digest.

// `height` rows that start at row `from` in the old frame, and at row `to` in the new one.
pub data Band { from: Size, to: Size, height: Size }

pub fn Band.is_going_up(self) -> Bool { @to < @from }

// Scrolling a band disturbs the rows from `top` up to but not including `bottom`.
pub fn Band.top(self) -> Size { min(@from, @to) }

pub fn Band.bottom(self) -> Int { max(@from, @to) + @height }

pub spec fn Band.is_move_within(self, height: Int) -> Bool {
  @from != @to and @height > 0 and @from + @height <= height and @to + @height <= height
}

spec fn Band.ends_by(self, from: Int, to: Int) -> Bool {
  @from + @height <= from and @to + @height <= to
}

type Pairing = unique_rows | in_turn

// Returns the bands that have moved, from the top down. None overlaps or crosses another.
//
// Rows that occur once in each frame are matched first, since they can't mislead. Rows that repeat
// are then matched in the gaps that those leave.
pub fn find_moved(before: [u64], after: [u64]) -> List<Band> {
  claim every band in result { band.is_move_within(max(before.size, after.size)) }

  end = Band { from: before.size, to: after.size, height: 0 }
  sure_bands = find_shared(before, after, :unique_rows) + [end]
  var bands = List<Band>(), from: Size = 0, to: Size = 0
  for at, sure in sure_bands {
    invariant at == sure_bands.size or from <= sure_bands[at].from and to <= sure_bands[at].to
    invariant every band in bands { band.ends_by(before.size, after.size) }

    for band in find_shared(before[from..sure.from], after[to..sure.to], :in_turn) {
      bands.push(Band { ..band, from: from + band.from, to: to + band.to })
    }

    bands.push(sure)
    (from, to) = (sure.from + sure.height, sure.to + sure.height)
  }

  bands.filter(band => band.from != band.to and band.height > 0)
}

// Grows each pair of rows into a band, over the equal rows above and below it. No row is in two
// bands, so this takes one pass however many rows are alike.
fn find_shared(before: [u64], after: [u64], pairing: Pairing) -> List<Band> {
  claim every band in result { band.ends_by(before.size, after.size) }
  claim every i in 1..result.size { result[i - 1].ends_by(result[i].from, result[i].to) }

  var bands = List<Band>(), free_from: Size = 0, free_to: Size = 0
  for pair in most_in_order(pair_up(before, after, pairing)) {
    invariant every band in bands { band.ends_by(free_from, free_to) }

    if pair.from < free_from or pair.to < free_to { continue }
    var from = pair.from, to = pair.to
    while from > free_from and to > free_to and before[from - 1] == after[to - 1] {
      (from, to) = (from - 1, to - 1)
    }

    height = count_equal(before[from..], after[to..])
    bands.push(Band { from, to, height })
    (free_from, free_to) = (from + height, to + height)
  }

  bands
}

fn count_equal(a: [u64], b: [u64]) -> Size {
  var count: Size = 0
  while count < a.size and count < b.size and a[count] == b[count] { count += 1 }
  count
}

data Pair { from: Size, to: Size }

// Pairs a row's first occurrence in each frame, then its second, and so on. They're in order of
// `to`.
fn pair_up(before: [u64], after: [u64], pairing: Pairing) -> List<Pair> {
  claim every pair in result { pair.from < before.size and pair.to < after.size }

  var unpaired = Map<u64, List<Size>>(), repeated = Set<u64>()
  for from, digest in reverse before { unpaired.get_or_insert(digest, []).push(from) }

  if pairing == :unique_rows { repeated = repeats_in(before).union(repeats_in(after)) }

  var pairs = List<Pair>()
  for to, digest in after {
    invariant are_below(unpaired, before.size)

    if repeated.has(digest) { continue }
    edit rows = unpaired.get(digest) else continue
    if rows.pop() is some(from) { pairs.push(Pair { from, to }) }
  }

  pairs
}

spec fn are_below(rows_by_digest: Map<u64, List<Size>>, limit: Int) -> Bool {
  every _, rows in rows_by_digest {
    every row in rows { row < limit }
  }
}

fn repeats_in(digests: [u64]) -> Set<u64> {
  var seen = Set<u64>(), repeated = Set<u64>()
  for digest in digests {
    if not seen.add(digest) { repeated.add(digest) }
  }

  repeated
}

// Scrolling can't take one row past another, so this keeps as many pairs as are in the same order
// in both frames. That's the longest increasing subsequence, which patience sorting finds.
fn most_in_order(pairs: [Pair]) -> List<Pair> {
  claim every pair in result { pairs.has(pair) }

  // `ends[n]` is the pair with the lowest `from` that ends a chain of n + 1.
  var ends = List<Size>(), previous = List<Size?>()
  for at, pair in pairs {
    invariant previous.size == at and every end in ends { end < at }
    invariant every i in 0..at {
      if previous[i] is some(earlier) { earlier < i }
    }

    length = ends.partition_point(end => pairs[end].from < pair.from)
    previous.push(if length > 0 { ends[length - 1] } else { none })
    if length == ends.size { ends.push(at) } else { ends[length] = at }
  }

  var chain = List<Pair>(), link: Size? = ends.last()
  while link is some(at) {
    invariant if link is some(next) { next < pairs.size }
    decreases if link is some(next) { next + 1 } else { 0 }

    chain.push(pairs[at])
    link = previous[at]
  }

  chain.reverse()
  chain
}
