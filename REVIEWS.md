# Reviews

## 2027-01-07, at 82994b9

### Bugs

**1. In tmux, half of a flag or a syllable is lost when it's painted over a double-width character.**
- Input: paint a frame of 8 by 1 that holds ` 日本`, with one space first. With the same painter, paint one that holds `🇯🇵日本`. Send both outputs to tmux 3.3a.
- Right answer: the terminal shows `🇯🇵日本`, by rule 11 of NOTES.md. tmux gives that flag two columns, as the package does, and shows it properly after a first paint.
- What happened: tmux shows `🇯 日本`, with a space for the flag's second letter. Likewise `น้ำ日本` becomes `น้ 日本`, and `🇫🇷é` painted over `a日` becomes `🇫 é`. The second paint was `ESC[?25l ESC[1;1H ESC[2X 🇯🇵 ESC[1;3H 日本 ESC[?25h`.
- 10 of 1,500 generated sessions ended with a wrong picture in tmux. None did when `ESC[2X` was taken out of the output.
- README.md asks for a terminal that behaves as xterm does, and there was no xterm to try. So this may be tmux's alone, but its users would see it.

**2. A band of rows that are full of clusters isn't scrolled, if those rows were last painted in place.** The picture is right, but takes far more bytes.
- Input: line n is 80 copies of the nth letter of `a` to `z` and then `A` to `Z`, each followed by U+0301. With one painter, paint three frames of 80 by 24: lines 0 to 23, then 24 to 47, then 27 to 50. That's a page down, and then three lines down.
- Right answer: the third paint scrolls by three rows, and takes 2,647 bytes, as it does if the first frame is left out. NOTES.md says that a band which has moved is scrolled. None of README.md's limits applies, since these 21 rows are whole, unique and in order.
- What happened: it didn't scroll, and sent all 24 rows in 20,204 bytes. Rows of pointed Hebrew letters, and of letters struck through with U+0336, did the same. Rows of ASCII, of flags and of decomposed Korean were scrolled.

### For the owner to decide
These are gaps that README.md or NOTES.md names or implies. Each was tried, and could hurt a user.
- **An emoji that the terminal draws wider leaves litter, even after it's gone.** In tmux 3.3a, paint `ab cd`, then `👍🏽 cd`, then `ab cd` again. The second shows `👍🏽d`, and the third `ab🏽d`. README.md says that the cells are covered "until they're painted again", which may be never if they don't change.
- **A single character that the terminal gives another width garbles its row.** Only clusters are guarded against that. `☰` takes two columns here, and one in tmux 3.3a. Painting `☰ Menu 1` and then `☰ Menu 2` shows `☰ Menu 12`. An emoji that's newer than the terminal, such as U+1FAE9, also shifts its row.
- **`forget` doesn't undo all that another program can leave behind.** After `ESC ( 0`, which printing a binary file can send, `hello` is painted in the line-drawing character set. README.md says to call `forget` when something else wrote to the terminal, and the notes promise only contents, style, cursor and scroll region.
- **Paging through one enormous cluster is slow.** 400,000 skin tones (1.6 MB) took 1.2 s through a pane of 80 by 24, and 34 s through one of 80 by 1. A message from outside could hold that.
- **Two natural calls panic.** One is a `Rect` with a width of `Int.max_value()`, meant as "no limit", since a size stops at 2^56. The other is `:rgb15` with a level above 31. README.md's list of invalid calls had neither, and now has both.

### What was tried, and held
All of it went through a separate program that imports the package.
- 800,000 generated steps of writing, panes, erasing, restyling, scrolling and resizing, against a new model of NOTES.md's rules. Every cell, cursor, wrapped row and returned value agreed, and each patch gave the new frame.
- Two million texts of joiners, selectors, prefixes, jamo and pieces of emoji, split among writes. Each row's text took just its columns.
- The 1,500 sessions in tmux, in full color and in none. Apart from bug 1, the text, styles, cursor and title were right, including a title with an escape in it.
- All 32,768 RGB colors against a search of the palette, and 3,000 scrolled bands of text that had blank and repeated lines.
- 500,000 repeats of each of 15 awkward characters or sequences, 100,000 rows reversed, shuffled or nearly all alike, the widest screen, and rectangles at the ends of their range. The slowest took about 2 s.
