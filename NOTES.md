# Notes

## Rules that must always hold
1. No weed disappears except across the map's edge, and none appears from nowhere.
2. After each of my turns, every loose weed rolls exactly one cell downwind. A weed stays put only if something holds it.
3. A clump moves whole or not at all. It breaks only at a gust or a post that I was shown before I moved, and F never cuts one at a post that I haven't had time to see lit. README.md gives the one limit to this, which is a terminal that has stopped taking output.
4. The winds that I'm shown are the winds that blow, whatever I do.
5. I can't push a weed, and a weed never lands on me, on another weed or on anything solid.
6. I win exactly when the doorway is clear as the mail arrives, after the last wind.
7. Every level that I'm offered can be won, and none by standing still. No level that can be won is said not to be.
8. If I can still win, following the hints wins. I'm told to undo only when no win is left, and no further than needed.
9. F leaves the game exactly where as many presses of Space would.
10. U takes back one turn, however that turn was played.
11. While the window keeps its size, a level that I can see stays in sight, and every message can be read whole. In a file's level, no weed is out of sight while I can play.
12. Looking at the list and coming back to my level never costs me an unfinished try.

## Other rules
These are the ones that neither SPEC.md nor README.md gives.

### The game
- The keeper, a shut gate and a panel each stop only the weeds that blow against them. Nothing casts a wind shadow, and no weed rolls sideways.
- Swinging a gate, and lifting or setting a panel, each take a turn. A refused move takes none, and the screen says why.
- The keeper can't leave the map. The doorway still counts as clear while she stands in it.
- Weeds that a gust or a post has parted hook again if they still touch when the turn ends.

### Keys
- F plays its turns at once, and draws only the last roll before a pause or the mail. It pauses even at a lit post that can't cut, but not for a gust, which the forecast shows. The 0.12 s has to be at a stretch, so the pause starts again after the window has been too small. A post that I've seen stays seen through the list, the rules and resizing, until another position has been in sight. F itself, Enter and keys with no use change nothing during the pause.
- Ties between hints go to a wait, then a step up, right, down or left, and then E with those. H gives the turns to undo even after the mail has passed, and does nothing after a win.
- Keys work while the weeds are drawn rolling, when the forecast and the lit posts are already those of the next wind. Keys that arrive together are all played, though the screen isn't drawn between them.
- Ctrl-H counts as Backspace, since some terminals send it for that key.

### The screen
- As the window shrinks, the legend is dropped first. Once there's no room for the level, a message takes its place, over the other lines if it must, and only L, `?` and Q work. A file's level needs room for where weeds are when a turn ends, so none for the cell where a weed vanishes. In the twelve, what's over the edge is drawn only as far as the window has room. That's at least one cell at 80 by 24, and none of them may take a weed further.
- The rules page is cut short below 80 by 23.
- The list of levels marks those won since the program started, and scrolls to keep the chosen one in sight.
- The sign over the door is left out if it would cover any tile but a wall.

### Route files
- A tab isn't a space, and a byte-order mark is a fault. `lesson:` may be empty, and `panels:` takes one digit. A file of only blank lines is empty.
- The fault that's blamed is the first that's met in reading. So a `k` in place of the keeper is blamed on its own row, and a misspelled or misplaced line on itself. A level's first line is blamed for the keeper or the doorway only if every row is good.
- A printable character is any Unicode character in UTF-8, but for control characters, line separators and marks that change the direction of text. Each code point counts as one.
- The positions that a check counts include those after the last wind. Weeds are alike, so two that change places make no new position.
