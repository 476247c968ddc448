# Notes

## Open questions
- **Is 15-bit color enough?** Two 24-bit colors and a character can't share 64 bits. A color here is the terminal's default, one of its 256 palette colors, or red, green and blue at five bits each.
- **Should a screen be allowed a single column?** A double-width character would fit on none of its rows, so for now it's refused.
- **Should rows that leave the screen be kept?** The spec names no scrollback, so they're dropped.

## Rules that must always hold
1. I never see half of a double-width character. One that doesn't fit moves to the next row.
2. Applying the reported runs to my old frame gives exactly the new one.
3. Restyling never changes my text, nor any part of a style that's outside the mask.
4. Comparing frames allocates nothing for rows that didn't change.
5. Resizing never loses, reorders or restyles my text while the screen has room for it.
6. A cell is eight bytes, and gives back the character, colors and styles that I put in it.
