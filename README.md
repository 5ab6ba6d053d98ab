# Tumbleweed Delivery

Tumbleweed Delivery is a puzzle for the terminal. You keep a desert post office, and its only door is buried in tumbleweeds, which are too prickly to push. After each of your turns, the wind rolls every loose weed one cell. Stand in their way, swing gates and set fence panels, so that the doorway is clear when the mail arrives, after the last wind.

It comes with twelve levels, and you can write your own in a file called a route. Run these commands from the top of this project:

    stet build
    tmp/main                              # play the twelve levels
    tmp/main examples/route.txt           # play the example route
    tmp/main --check examples/route.txt   # check that route's levels

The game is made for a UTF-8 terminal of 80 by 24 or more. It looks best with 256 colors, works with 16, and respects NO_COLOR. It saves nothing, and every level is open from the start.

## Playing
The top of the screen lists every wind that's left before the mail. Arrows on the sand show what will roll if you wait. The doorway (`░░`) shows through a weed that's in it, with or without color.

- Weeds that touch side by side hook into a clump, which moves only if all of it can. It's gone once all of it is over the map's edge.
- In a gust (`⇒!`) no hook holds, and each weed with room ahead of it rolls.
- A post keeps the line of weeds that blows into it, and the rest of the clump tears away. It lights up first.

| Key | What it does |
|-|-|
| Arrows or W, A, S, D | Step. Walk into a shut gate to open it, or into a panel to lift it |
| Space or `.` | Wait a turn |
| F | Wait turn after turn until the mail comes. U takes those turns back one at a time |
| E, then a direction | Swing a gate, or lift or set down a panel |
| U, Z or Backspace | Undo a turn |
| R | Start the level again |
| H | Get the next move of a win from here, or how many turns to undo if there's none |
| Enter | Go on, after a win |
| L, `?`, Q | List the levels, read the rules, quit |

F pauses at each lit post until it has been on the screen for 0.12 s, so that you see it before it cuts. If you've already had that long, F goes on at once. If you move, undo, ask for a hint or leave the map during a pause, your key acts on the position that F has reached, and F goes no further.

The pause has one limit. It's counted from when the lit post is sent to the terminal, and F doesn't wait for a terminal that has stopped taking output. If yours takes nothing for over half a second, as on a stalled connection, F can pass a post that you haven't seen.

In the list, Enter or Space starts the chosen level. If that's the open one and its mail hasn't come, they go back to your try, as Esc does.

To win the first level, press any key to leave the rules, and then Space, Up, Right, Space.

## Writing a route
A route is a text file of 1 to 50 levels, one after another. The one in examples/route.txt has two:

```
level: Porch
lesson: Keep it out.
winds: ssnn
..###..
..#D#..
...O...
K......
.......

level: Two Doors
winds: sssnnN
panels: 1
.#####.
.#D#D#.
..O.O..
.K.....
......Y
.......
```

Blank lines, and spaces or carriage returns that end a line, are ignored. A level has these lines, in this order:

| Line | What it has |
|-|-|
| `level: NAME` | 1 to 24 printable characters |
| `lesson: TEXT`, if you like | Up to 140 printable characters. The screen has two rows for it, and ends it with an ellipsis if it needs more |
| `winds: LETTERS` | 1 to 16 of `n`, `e`, `s` and `w`, for the way that each wind blows. A capital is a gust |
| `panels: N`, if you like | 0 to 3 panels, which the keeper starts with |
| The map | 1 to 10 equally long rows of 1 to 16 cells, with exactly one keeper and at least one doorway cell |

In the map, `.` is sand, `_` doorway, `#` wall, `D` door, `Y` cactus, `=` fence, `!` post, `P` panel, `G` shut gate, `g` open gate, `K` the keeper, `o` a weed and `O` a weed in the doorway.

## Checking a route
With `--check`, the program says whether each level is fit to be played, and doesn't start the game. If you name no file, it checks the twelve.

The first fault in a file is reported as `FILE:LINE: reason`, or `FILE: reason` if the file is empty or can't be read, and the exit code is 2. Otherwise the check prints a line for each level. For the example, it prints:

```
1. Porch: ok eee.
2. Two Doors: ok ee.We.
```

A level gets the first of these verdicts that applies. The check exits with 0 if all are ok, and otherwise with 1.

- `won by standing still` means that waiting on every turn wins it.
- `too large to check` means that play can reach more than 200,000 positions. Fewer panels, gates or winds soon bring that down.
- `can't be won` means that no moves win it.
- `ok` is followed by the moves that the hints would give, which are the win with the fewest turns that aren't waits. A `.` waits, `n`, `e`, `s` and `w` step, and a capital is E and then that direction.

A file is played only if every level is ok, so it's checked first, which can take a fifth of a second for each of the largest levels. Nothing is drawn in that time, but keys that you press during the check are played once it's over. A route on standard input, named as `/dev/stdin`, can be checked but not played, since that's where the keys come from.

## The room that a level needs
It's the same from the first turn to the last. A cell takes 4 columns and 2 rows, and the window needs room for the map's cells. A file's level also needs room for every cell beyond the edge that any play takes a weed to.

- At 80 columns or more, the rest of the screen takes 2 columns and 6 rows. A long name may end in an ellipsis, to leave room for the count of panels.
- In a narrower window it takes 2 columns, and lines wrap. The lesson has 2 rows. The title, the forecast, the message and the keys each have the most rows that they could need in that level, as with every panel in hand.

So Porch, above, fits 80 by 16, 50 by 18 or 30 by 22.

## What's proved
The proofs stop short of the screen, the reading of files and most of what the keys do, which are only tested. They cover every turn and search that finishes, but don't show that it will finish.

**The game.** These hold on any map and with any winds. The keeper is you, and the preview is what the game works out about the next wind, for the screen to draw.

- No weed disappears unless its whole clump is beyond the map's edge, and then it does. None appears from nowhere.
- A wind rolls each weed exactly one cell downwind, unless it's held: by something in its way, or through a chain of weeds that ends at one that's stopped. Only sand, the doorway and an open gate let a weed in.
- Two weeds that touch are parted only by a gust, or by a post that one of them is lined up against. The preview lights that post before the keeper moves, whatever she then does. It lights only posts that have caught part of a clump.
- The preview lists exactly the weeds that will roll if she waits.
- A weed never shares a cell with another weed, the keeper or anything solid.
- The keeper may always wait. She may step onto sand, the doorway or an open gate, and may swing a gate, lift a panel, or set one that she's carrying on sand. The cell has to be beside her and free of weeds. Any other move is refused.
- The keeper makes her move before the wind blows, and nothing else changes the map. She can't jump, move a weed, a post or the doorway, make or remove a gate, or lose a panel.
- Playing and undoing never change the winds. The forecast is the winds that are left, and each turn blows its first.
- A refused move changes nothing in the game, and undo restores the position before the last turn.
- A level is won exactly when the last wind has blown and no weed is in the doorway.

**F and U.** These are proved of waiting for the mail and of undoing. Only tests show that the two keys ask for those.

- F leaves the game, and the marks in the list, exactly where as many single waits would. Once the mail has come, it changes nothing.
- F keeps waiting until the mail comes or a post is lit, where it pauses. It plays a turn with a post lit only if that's the turn that it starts or goes on from, and the screen reports that you've seen the post. Only tests show that the report is true, and that F goes on after a pause.
- Each wait is a turn of its own, and U takes back just the last turn.

**The list and the rules.** Going to either page, and any key that's pressed there, leaves an unfinished try as it was, unless the key opens another level that you've chosen. Only tests show that the keys then take you back to the map.

**Checks and hints.** These rely on two things that are only tested: a second, faster copy of the rules, which is used to search for wins, and a replay of moves in the game, which says whether they win.

- A level gets `can't be won` only if no moves win it.
- A level gets `won by standing still` exactly if waiting on every turn wins it.
- A file's levels are accepted for play exactly if the check calls all of them `ok`. The count of positions behind `too large to check` is only tested.
- A hint says to undo only if no win is left. Undoing that many turns leaves a win, and undoing fewer doesn't.
- A hint's move begins a win with the fewest turns that aren't waits, and the moves after `ok` win the level. Whether they win in the game itself is checked on every call, by replaying them.

## What's only tested
**The game and the twelve levels.** The wind is compared with a separate model on random maps. Tests show that a level's drawing and letters are read correctly, that each of the twelve can be won, and that none is won by standing still. They visit every position of the twelve, to see that no weed goes more than one cell beyond the edge, so that all are in sight at 80 by 24. The drawing of each is also checked at run time, when it's opened.

**Checks and hints.** The search's copy of the rules is compared with the game, on every move of random games and through random play on maps up to the largest. The search is compared with a slow solver that plays the game itself, on the twelve and on small random levels. That covers ties between hints, the count of positions, and the room that a level needs beyond the edge. Examples show that the replay says rightly whether moves win, that the hint on the screen is for your position, and that doing what the hints say wins. Scripts check levels of 200,000 and 200,001 positions, see that a hint comes within half a second on one of 197,594, and check a route of 50 like it.

**Route files and the command line.** Tests show that a file is read correctly, that its faults are blamed on the right lines, and that the program prints and exits as it should. The example route is checked too.

**The keys.** Examples show that each key makes the right move, and that a refusal gives the right reason. Random play shows that a key changes the game only while the map is on the screen. A script presses keys while a route is being checked, and sees that they're played.

**F's pause.** F is followed frame by frame beside presses of Space, from random positions in the twelve and in one file's level, to see that it reaches the mail and shows each post lit before it cuts. The 0.12 s is tried with random bursts of keys, slow frames, other pages and resizing, and a script times one pause in the built program. What keys do during the pause has only examples.

**The screen.** Tests read the screen back, and compare each cell's picture, the lit posts and the arrows with the position, on random maps and through random play of the twelve. They check the forecast and the message under the map on every turn, and that a gust or a lit post is showing before a clump breaks, even while weeds are rolling. On random maps, a weed at rest in the doorway looks like no other without color. There and on each page, no character is drawn in the color of its background, with 16 colors or 256. The weeds' colors, the legend and the picture of a roll have only examples.

**The size of the window.** The first and last of the twelve are tried in every window from 23 by 1 to 80 by 24, which has to show either the whole map and forecast or that it's too small. Other tests play at random in windows about as small as a level allows, some with long and wide names. They check that the room which a level needs never changes, and that every weed of a file's level, the winds, the count of panels and the whole message stay in sight. The list is tested to show the chosen level in windows of 6 rows or more.

**The program as a whole.** A script plays all twelve levels through the built program, which shows that their turns finish. Tests on a fake terminal show that it's put back afterward.
