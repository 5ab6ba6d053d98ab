# Notes

## Open questions
- **Should F wait for a terminal that has stopped taking output?** The 0.12 s is counted from when the lit post is sent. If the terminal takes nothing for over half a second, the screen library lets timers run again, and F can go on unseen. Waiting for it would mean blocking on each write, and then a signal couldn't stop the program.

## Rules that must always hold
1. No weed disappears except across the map's edge, and none appears from nowhere.
2. After each of my turns, every loose weed rolls exactly one cell downwind. A weed stays put only if something holds it.
3. A clump moves whole or not at all. It breaks only at a gust or a post that I was shown before I moved.
4. The winds that I'm shown are the winds that blow, whatever I do.
5. I can't push a weed, and a weed never lands on me, on another weed or on anything solid.
6. I win exactly when the mail arrives at a clear doorway.
7. Every level that I'm offered can be won, and none by standing still. No level that can be won is said not to be.
8. If I can still win, following the hints wins. I'm told to undo only when no win is left, and no further than needed.
9. In a file's level, no weed is out of sight while I can play.
10. F leaves the game exactly where as many presses of Space would.
11. U takes back one turn, however that turn was played.
12. F never cuts a clump at a post that I haven't had time to see lit.
13. While the window keeps its size, a level that I can see stays in sight, and every message can be read whole.
14. Looking at the list and coming back to my level never costs me an unfinished try.

## Other rules
- A clear doorway counts only at the moment the mail arrives, after the last wind.
- The keeper, a shut gate and a panel each stop the weeds that blow against them. Nothing casts a wind shadow, and no weed rolls sideways.
- Swinging a gate, and lifting or setting a panel, each take a turn. A refused move takes none, and the screen says why.
- The keeper can't leave the map. She may stand in the doorway, which still counts as clear.
- A gate can't be shut on a weed. A panel stands only on bare sand, so never in the doorway or a gateway.
- Weeds that a gust or a post has parted hook again if they still touch when the turn ends.
- A post cuts only what the wind drives straight into it. Walls, fences and cacti never cut.
- F plays its turns at once, but for the pauses at lit posts. Only the last roll before a pause or the mail is drawn.
- F pauses at every lit post, even one that can't cut. A gust gets no pause, since the forecast shows it.
- A post is seen once it has been on the screen, lit, for 0.12 s at a stretch. It stays seen through the list, the rules and resizing, until another position has been in sight.
- During a pause of F's, a key acts on the position that has been reached, and calls off the waits that are left. F itself, Enter and keys with no use change nothing then. If the window gets too small, the pause starts again once the map is back.
- A hint is the first move of a win with the fewest turns left that aren't waits. Ties go to a wait, then a step up, right, down or left, and then E with those. With no win left, even after the mail has passed, it gives the fewest turns to undo. After a win, H does nothing.
- In a route file, a tab isn't a space, and a byte-order mark is a fault. `lesson:` may be empty, and `panels:` takes one digit. A file of only blank lines is empty.
- The fault that's blamed is the first that's met in reading. So a `k` in place of the keeper is blamed on its own row, and a misspelled or misplaced line on itself. A level's first line is blamed for the keeper or the doorway only if every row is good.
- A printable character is any Unicode character in UTF-8, but for control characters, line separators and marks that change the direction of text. Each code point counts as one.
- A level needs room for where weeds are when a turn ends, so none for the cell where a weed vanishes.
- A route on standard input can be checked, but not played. Keys that are pressed while a route is being checked are played.
- The positions that a check counts include those after the last wind. Weeds are alike, so two that change places make no new position.
- The list of levels marks those won since the program started, and scrolls to keep the chosen one in sight.
- A window under 80 by 24 isn't refused. One of the twelve needs room just for its map. A file's level also needs room for every cell beyond the edge that any play takes a weed to. The rules are cut short below 80 by 23.
- In a window too small for the level, a message takes its place, over the other lines if it must, and only L, `?` and Q work. The legend is dropped first.
- Keys work while the weeds are drawn rolling, when the forecast and the lit posts are already those of the next wind. Keys that arrive together are all played, though the screen isn't drawn between them.
- In the twelve, the part of a clump that's over the edge is drawn only as far as the window has room, which is at least one cell at 80 by 24. None of them may take a weed further than that.
- The sign over the door is left out if it would cover any tile but a wall.
- A lesson has two lines of the screen, and ends in an ellipsis if it needs more.
- Ctrl-H counts as Backspace, since some terminals send it for that key.
