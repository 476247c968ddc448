# Notes

## Open questions
None.

## Rules that must always hold
1. I never see half of a double-width character. One that doesn't fit moves to the next row.
2. Applying the reported runs to my old frame gives exactly the new one.
3. Restyling never changes my text, nor any part of a style that's outside the mask.
4. Comparing frames allocates nothing for rows that didn't change.
5. Resizing never loses, reorders or restyles my text while the screen has room for it. It never drops my text to keep blank rows that come after all of it, apart from the cursor's own row.
6. A cell is eight bytes, and gives back the character, colors and styles that I put in it.
7. No text that I write, or give as a title, can send commands to the terminal.
8. If I paint each span of each run, I've painted every cell that changed, with its own text and style. The text of a row or a span takes just its columns, with no exception.
9. A valid call never panics or hangs.
10. A pane shows the same text in the same places wherever I put it, apart from what the screen's edge cuts off.
11. After each paint, the terminal shows exactly my frame: every cell's text, styles and colors, as my color setting maps them, and the cursor. That's so whether it erases and scrolls with the current background or the default one.
12. Painting the same frame again, with the cursor and the title as before, sends nothing and allocates nothing.
13. The next paint sends my title once, and no later paint sends it until it changes or I tell the painter to forget.
14. Whether a band is scrolled depends on what the two frames show, and not on what was drawn or painted before them.
15. Memory follows the text that my rows hold, and not how often I've overwritten or painted it. A screen or a painter keeps no more than a few times the most text that each of its rows has held at once, and a cluster is kept whole however long it is.
16. A terminal that draws a double-width emoji or symbol too narrow, or a cluster one code point at a time, still shows every other cell of my frame.

## Other rules
README.md has the rules for `forget`, colors, titles, a terminal's widths and scrolling, and the known limits.

- Widths are those of Stet's `unicode.display_width`. Characters of ambiguous width take one column.
- Lines wrap between characters, and not between words.
- A line feed goes to the start of the next row, and a carriage return to the start of this one. A tab moves to the next multiple of eight columns, or to the edge, and erases nothing. At the edge it does nothing, so a resize shows no space there.
- Any other control character is shown as U+FFFD. So are the line and paragraph separators, and U+10FE80 to U+10FEFF, which stand for bad bytes in Stet's file names. A title has all of these replaced too.
- An invisible character that's no part of a cluster, such as a zero-width space or a direction mark, is left out of a screen. A title only loses its direction marks, and every other character in it that isn't replaced is sent as given.
- Clusters aren't joined across two writes. An accent with no letter before it takes a cell, on a no-break space.
- A cell that a terminal would join to its neighbor reads back with a zero-width space on that side. That's a part of an emoji, such as a lone skin tone or flag letter, or a picture that ends in a joiner. It's also a cell that ends in a prefix letter, such as U+0D4E, even where that parts a split syllable.
- A cluster of more than two columns, as some Indic syllables are, is split before each character that has a width, but never inside a flag or another emoji. An emoji joins at most four pictures.
- Overwriting or erasing half of a double-width character turns the other half into a space, in the style that it had. Where the screen's edge cuts one in a pane, the half that's on the screen is a space in the text's style.
- The cell that `write` skips before a double-width character is blanked, and isn't text to a resize. `write_in` leaves such a cell as it was.
- `write_in` lays text out in its whole rectangle, with tabs counted from that rectangle's left edge. It returns what doesn't fit the rectangle, even if none of that is on the screen. A rectangle may be as large or as far away as its numbers allow, and the time taken depends on the text alone. An empty one takes no text.
- Spaces at the end of a line aren't text to a resize, unless they come before the cursor. They keep their styles as far as they fit, and never take a new row. New cells have the default style.
- When a resize's rows don't all fit, the blank rows below all the text give way first: those below the cursor's row, and then those above it, lowest first and only as many as needed. Their going never joins two lines. The cursor keeps its own row and its column. A row of spaces is blank whatever its styles, but blank space that has text after it counts as text.
- A wrapped line is broken where a line feed is written, where a row's last cell is erased, above a row that's wholly erased, and where scrolling parts two rows. `write_in` neither joins nor breaks lines.
- A row whose only change is whether it wraps reports its last character as a run. So does one whose last cell changes between a skipped cell and a space.
- A cursor that has moved makes no run, but `apply` moves it.
- A paint may print a few unchanged cells where that's shorter than moving past them. A change that the terminal can't show sends nothing: whether a row wraps, or a color that my setting maps to the same one.
- The default spaces that end a row are erased, and not printed, however few they are. Spaces count as default if my color setting makes them so. The exception is those that a cluster's code points could cover.
- The cursor is hidden while cells are painted or scrolled, but not just to move it. If the frame's cursor is past the last column, the terminal's is left on that column.
