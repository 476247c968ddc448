# Reviews

## 2027-01-07, at 82994b9

### Bugs

**1. In tmux, half of a flag or a syllable is lost when it's painted over a double-width character.**
- Input: paint a frame of 8 by 1 that holds ` 日本`, with one space first. With the same painter, paint one that holds `🇯🇵日本`. Send both outputs to tmux 3.3a.
- Right answer: the terminal shows `🇯🇵日本`, by rule 11 of NOTES.md. tmux gives that flag two columns, as the package does, and shows it properly after a first paint.
- What happened: tmux shows `🇯 日本`, with a space for the flag's second letter. Likewise `น้ำ日本` becomes `น้ 日本`, and `🇫🇷é` painted over `a日` becomes `🇫 é`. The second paint was `ESC[?25l ESC[1;1H ESC[2X 🇯🇵 ESC[1;3H 日本 ESC[?25h`.
- 10 of 1,500 generated sessions ended with a wrong picture in tmux. None did when `ESC[2X` was taken out of the output.
- README.md asks for a terminal that behaves as xterm does, and there was no xterm to try. So this may be tmux's alone, but its users would see it.

**2. A band of rows that are full of clusters isn't scrolled, if those rows were last painted in place.** The picture is right, but takes far more bytes.
- Input: line n is 80 copies of the nth letter of `a` to `z` and then `A` to `Z`, each followed by U+0301. With one painter, paint three frames of 80 by 24: lines 0 to 23, then 24 to 47, then 27 to 50. That's a page down, and then three lines down.
- Right answer: the third paint scrolls by three rows, and takes 2,647 bytes, as it does if the first frame is left out. NOTES.md says that a band which has moved is scrolled. None of README.md's limits applies, since these 21 rows are whole, unique and in order.
- What happened: it didn't scroll, and sent all 24 rows in 20,204 bytes. Rows of pointed Hebrew letters, and of letters struck through with U+0336, did the same. Rows of ASCII, of flags and of decomposed Korean were scrolled.

### For the owner to decide
These are gaps that README.md or NOTES.md names or implies. Each was tried, and could hurt a user.
- **An emoji that the terminal draws wider leaves litter, even after it's gone.** In tmux 3.3a, paint `ab cd`, then `👍🏽 cd`, then `ab cd` again. The second shows `👍🏽d`, and the third `ab🏽d`. README.md says that the cells are covered "until they're painted again", which may be never if they don't change.
- **A single character that the terminal gives another width garbles its row.** Only clusters are guarded against that. `☰` takes two columns here, and one in tmux 3.3a. Painting `☰ Menu 1` and then `☰ Menu 2` shows `☰ Menu 12`. An emoji that's newer than the terminal, such as U+1FAE9, also shifts its row.
- **`forget` doesn't undo all that another program can leave behind.** After `ESC ( 0`, which printing a binary file can send, `hello` is painted in the line-drawing character set. README.md says to call `forget` when something else wrote to the terminal, and the notes promise only contents, style, cursor and scroll region.
- **Paging through one enormous cluster is slow.** 400,000 skin tones (1.6 MB) took 1.2 s through a pane of 80 by 24, and 34 s through one of 80 by 1. A message from outside could hold that.
- **Two natural calls panic.** One is a `Rect` with a width of `Int.max_value()`, meant as "no limit", since a size stops at 2^56. The other is `:rgb15` with a level above 31. README.md's list of invalid calls had neither, and now has both.

### What was tried, and held
All of it went through a separate program that imports the package.
- 800,000 generated steps of writing, panes, erasing, restyling, scrolling and resizing, against a new model of NOTES.md's rules. Every cell, cursor, wrapped row and returned value agreed, and each patch gave the new frame.
- Two million texts of joiners, selectors, prefixes, jamo and pieces of emoji, split among writes. Each row's text took just its columns.
- The 1,500 sessions in tmux, in full color and in none. Apart from bug 1, the text, styles, cursor and title were right, including a title with an escape in it.
- All 32,768 RGB colors against a search of the palette, and 3,000 scrolled bands of text that had blank and repeated lines.
- 500,000 repeats of each of 15 awkward characters or sequences, 100,000 rows reversed, shuffled or nearly all alike, the widest screen, and rectangles at the ends of their range. The slowest took about 2 s.

## 2027-01-07, at 45f9bbc

This looked where the review above didn't. The code hasn't changed since, so that one's findings still stand.

### Bugs

**1. A window that shrinks and grows back between two paints is left with the wrong picture.**
- Input: on 20 by 4, write `one`, `two`, `three` and `12:00` on four lines, and paint. Resize the terminal and the frame to 20 by 2, and then both back to 20 by 4, with no paint between. Clear the frame, write the same lines with `12:01`, and paint. A program that resizes on each event and paints on a timer could do that.
- Right answer: the second paint resets the terminal and sends the whole frame. README.md and NOTES.md both say that a paint does so "after the frame's size changes", and rule 11 says that the terminal then shows the frame.
- What happened: the whole output was `ESC[?25l ESC[4;5H 1 ESC[?25h`. On the alternate screen of tmux 3.3a, the rows were `three`, `12:00`, a blank one and `    1`.
- It's right if there's a paint at the smaller size, or a call of `forget`. But README.md only asks for `forget` when something else wrote to the terminal. If "changes" was meant as "differs from the last frame painted", then the fault is in those words.

**2. One long cluster that moves about the screen makes a painter take gigabytes.**
- Input: the text is `e` and 50,000 of U+0301, which is 100 KB and takes one cell. A message from outside could hold that. On 200 by 60, for each n below 6,000, clear the frame, `write_in` the text at the start of row n mod 60, and paint.
- Right answer: tens of megabytes at most, since no frame holds more than that one cluster. README.md says that a painter keeps three copies of the frame's cells, and that a row's side table reclaims the entries that were overwritten. With no painter, the same drawing peaks at 7 MB.
- What happened: the process peaked at 1,505 MB. With `diff` and `apply` in place of the painter, it was 615 MB. With 2,000 accents the painter took 64 MB, and with one accent 1 MB.
- It grows when the cluster stays still, too, if something else in its row changes. A cluster of 1 MB beside a counter took 581 MB after 200 paints. The 100 KB one, kept for 200 such paints in each row in turn, took 3,659 MB.

### For the owner to decide
- **In tmux, a joiner at the end of a cell takes a character from another cell.** Sinhala uses joiners in everyday words. In tmux 3.3a, painting `ශ්‍රී ලංකා` over `abcdefgh` shows `ශ්‍රීb ලංකා`, with the old `b` left in it. If a row has the Malayalam `അവന്‍ ok`, which is spelled with a final joiner, the next row's `│ a │ 3` shows as ` a │ 3`. tmux does that second one to plainly printed text too, so it's tmux's quirk. But README.md says that a cluster which a terminal gives another width shifts nothing.

### What was tried, and held
All of it went through separate programs that import the package.
- 100,000 generated steps, with paints and patches, gave the same bytes in five builds: the usual one, one without AVX-512, a development build, JavaScript and Wasm.
- 20,000 texts that were written in parts, with a resize after each, ended just as if they'd been written at the last width. Another 20,000 were laid out alike by `write` and by a pane that fills the screen.
- The month names of 293 locales, painted over one another in tmux. All were right but the Sinhala ones.
- A pager over source files and text in six Asian languages, with jumps among its steps. Each of 2,569 moves of up to three lines was scrolled.
- 100,000 redraws and paints of one frame, each with the same title given again, sent nothing after the first. A sampled heap log was no longer than that of ten.
- Both of README.md's examples run, and the first is released from a program that says `must only panic explicitly`.
