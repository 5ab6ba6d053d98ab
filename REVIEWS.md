# Reviews

## 2027-01-07, at 74e7896
One bug was found, and it's a small one.

### What was tried
All of it was tried on the built program.

- `--check` agreed with a separately written model of the rules on some 160,000 random levels, with maps of up to 16 by 10 and up to 16 winds, and on two that are too large.
- 200 random levels were played on a terminal, each in a window with just enough rows, with 2,800 moves, undos, restarts, hints and presses of F. The weeds on the screen, the turns left, the hints and the endings agreed with that model.
- Route files at and past the limits on names, lessons, winds, rows and levels, with odd Unicode, cut short, doubled, reached through a link or a pipe, and replaced during play.
- F held down, undone, restarted and resized in its pause, and sent together with other keys. Function keys, pastes and narrow windows.
- A search for slow levels found no check over 0.25 s. Hints on the slowest three took at most 0.23 s.

### Bug: F skips its pause at a lit post if it arrives together with a slow hint
Play this level, which checks ok, at 120 by 60. Leave the rules, and then send `hf` in one write, as a lagging connection would.

```
level: Slow
winds: SsEnsseesWesn
panels: 3
ooo.ooo!ooo.oooo
oooooooooooooooo
oooooooooooooooo
ooooooooo.oooooo
oooooooooooooooo
oooo.ooo.oooOooo
ooooooooooo.oooo
oooooooo.o.Koooo
.oooooo.oooooooo
ooooo.oooooooooo
```

- **The right answer:** the post first lights up at `mail in 10 turns`, and should stay on the screen for 0.12 s before it cuts. NOTES.md says that F pauses that long at each lit post, so that rule 3 holds, and README.md says "so that you see it before it cuts". F alone does this, for 123 ms.
- **What it did:** the lit post was replaced by `The mail is here.` after 4 to 6 ms, in three runs of three. That's less than one refresh of a display, so the clump is cut by a post that the player couldn't see lit.

The hint takes about 0.2 s here. The pause was whole in level 10 of the twelve, whose hint is quick, and on another slow level when F came 30 ms after H. The game ends with the same words either way.

### For the owner to decide
1. **Keys that arrive together can get past a lit post.** In level 10, wait seven times, and then send Space and F in one write. The only screen that's drawn says `The mail is here.`, so the post is never shown lit. NOTES.md allows this, but rule 3 makes no exception for it. Should F pause first at a post that hasn't been drawn?
2. **Lifting a panel can hide the map, and then U and R don't work.** At 80 by 24, play a level of 9 rows whose name is 24 wide characters, such as `郵`, and lift a panel. `carrying 1 panel` wraps the title, and `Make the window larger.` takes the map's place in the middle of the try. README.md does say that a wrapped line needs more rows. Should the room that a level needs stay the same throughout?
3. **With NO_COLOR, a weed hides the doorway under it.** Two levels that differ only in a row of `.Oo` or `.oO` open on exactly the same screen. In the twelve the doorway is always below a door, but in a file's level it can be anywhere. Should a weed in the doorway have a picture of its own?

## 2027-01-07, a second review, at 83d920f
One more bug was found, and it's small too. The code hasn't changed since the review above, so what that found still stands.

### What was tried
All of it was tried on the built program, where the review above didn't look.

- The edge of `too large to check`. Levels with gates and a panel were built to have exactly 199,999, 200,000 and 200,001 positions, by a separate count. Only the last was called too large.
- A search for slow levels among fields of gates and panels, and winding clumps, found no ok level whose check took over 0.3 s. A route of 50 of the slowest stayed under 80 MB through 30 hints.
- The command line: options out of order, doubled or unknown, odd file names, a folder, a file of 100 MB, UTF-16, lines that end in a carriage return alone, and an output that's full or closed.
- Names and lessons that look like labels, verdicts or rows of a map.
- Q, Ctrl-C, four signals and Ctrl-Z with `fg`, each just after F, and closing the terminal. The terminal was put back after Q, Ctrl-C and each signal.
- Windows from 1 by 1 to 3,000 columns or rows, other kinds of terminal, keys with modifiers and escape sequences cut short.
- F alone on 49 maps full of weeds. The turns before a pause can shorten it, as the hint does above, but only to 103 ms, which can still be seen.

### Bug: in a narrow window, a hint to undo 16 turns reads `Undo 1…`
Play this level, which checks ok, at 38 by 24. Leave the rules, and press F and then H.

```
level: Long Wait
winds: ssnnnnnnnnnnnnnn
...###...
...#D#...
....O....
.K.......
.........
```

- **The right answer:** `Hint: this try can't be won. Undo 16 turns.`, as at 80 by 24. The game accepts this window for play, and NOTES.md says that a hint gives the fewest turns to undo.
- **What it did:** it showed `Hint: this try can't be won. Undo 1…`, though there were rows to spare. At 30 by 24, the same keys on Porch's map and winds, from README.md, show `Hint: this try can't be won…`, with no number at all.

It takes a file's level, and a window of 38 columns or fewer.

### For the owner to decide
1. **Keys that are pressed while a route is being checked play turns.** A route of 50 slow levels shows nothing at all for 9.5 s. Three presses of Space in that time leave the rules and spend two turns, before the map has been drawn. U takes them back. Should the program say that it's checking, and drop those keys?
2. **Choosing the open level in the list throws the try away.** In the first of the twelve, press Space, Up, Right, L and Enter. The level starts again with no warning, and U doesn't bring the turns back. Esc would have kept them. Should Enter keep them too?
3. **A route on standard input can be checked, but not played.** `cat route.txt | tmp/main --check /dev/stdin` works. Without `--check`, on a good terminal, it exits with 1 and says `can't use the terminal: the path or the operation is invalid`, which doesn't tell the user what to change. Should it play, or say that the keys have to come from standard input?
4. **F pauses on every turn at a lit post that can't cut.** In the level below, a cactus holds the rest of the clump, so the post stays lit and nothing breaks. F takes 1.3 s to reach the mail. Is that quick enough, or would one pause do while the same post stays lit?

   ```
   level: Stuck
   winds: ssssssssssssnnnn
   ..###.....
   ..#D#.####
   ...O..#oo#
   K.....#!Y#
   ...Y..####
   ```
5. **A lesson within the limit can lose nearly half of its text.** Of 140 wide characters, such as `郵`, 77 show at 80 columns. NOTES.md allows the ellipsis, but the file is accepted without a word to its writer. Should a lesson use the rows that are spare?
