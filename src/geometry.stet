// Columns and rows count from 0, at the top left.
pub data Position { column: Size, row: Size }

// A rectangle may be partly or wholly off the screen.
pub data Rect { column: Int, row: Int, width: Size, height: Size }

// Returns the start and end of the part of a range that's in 0..limit, if there's any.
pub fn visible_part(start: Int, size: Size, limit: Size) -> (Size, Size)? {
  if start >= limit { return none }
  (first, end) = (max(start, 0), min(start + size, limit))
  if first < end { (first, end) } else { none }
}
