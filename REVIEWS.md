# Reviews

## 2027-01-07, at 74e7896
One bug was found, and it's a small one.

### What was tried
All of it was tried on the built program.

- `--check` agreed with a separately written model of the rules on some 160,000 random levels, with maps of up to 16 by 10 and up to 16 winds, and on two that are too large.
- 200 random levels were played on a terminal, each in a window with just enough rows, with 2,800 moves, undos, restarts, hints and presses of F. The weeds on the screen, the turns left, the hints and the endings agreed with that model.
- Route files at and past the limits on names, lessons, winds, rows and levels, with odd Unicode, cut short, doubled, reached through a link or a pipe, and replaced during play.
- F held down, undone, restarted and resized in its pause, and sent together with other keys. Function keys, pastes and narrow windows.
- A search for slow levels found no check over 0.25 s. Hints on the slowest three took at most 0.23 s.

### Bug: F skips its pause at a lit post if it arrives together with a slow hint
Play this level, which checks ok, at 120 by 60. Leave the rules, and then send `hf` in one write, as a lagging connection would.

```
level: Slow
winds: SsEnsseesWesn
panels: 3
ooo.ooo!ooo.oooo
oooooooooooooooo
oooooooooooooooo
ooooooooo.oooooo
oooooooooooooooo
oooo.ooo.oooOooo
ooooooooooo.oooo
oooooooo.o.Koooo
.oooooo.oooooooo
ooooo.oooooooooo
```

- **The right answer:** the post first lights up at `mail in 10 turns`, and should stay on the screen for 0.12 s before it cuts. NOTES.md says that F pauses that long at each lit post, so that rule 3 holds, and README.md says "so that you see it before it cuts". F alone does this, for 123 ms.
- **What it did:** the lit post was replaced by `The mail is here.` after 4 to 6 ms, in three runs of three. That's less than one refresh of a display, so the clump is cut by a post that the player couldn't see lit.

The hint takes about 0.2 s here. The pause was whole in level 10 of the twelve, whose hint is quick, and on another slow level when F came 30 ms after H. The game ends with the same words either way.

### For the owner to decide
1. **Keys that arrive together can get past a lit post.** In level 10, wait seven times, and then send Space and F in one write. The only screen that's drawn says `The mail is here.`, so the post is never shown lit. NOTES.md allows this, but rule 3 makes no exception for it. Should F pause first at a post that hasn't been drawn?
2. **Lifting a panel can hide the map, and then U and R don't work.** At 80 by 24, play a level of 9 rows whose name is 24 wide characters, such as `郵`, and lift a panel. `carrying 1 panel` wraps the title, and `Make the window larger.` takes the map's place in the middle of the try. README.md does say that a wrapped line needs more rows. Should the room that a level needs stay the same throughout?
3. **With NO_COLOR, a weed hides the doorway under it.** Two levels that differ only in a row of `.Oo` or `.oO` open on exactly the same screen. In the twelve the doorway is always below a door, but in a file's level it can be anywhere. Should a weed in the doorway have a picture of its own?
