# Tumbleweed Delivery

A puzzle for the terminal, in twelve levels. The only door of a desert post office is buried in tumbleweeds, which are too prickly to push. After each of your turns, the wind rolls every loose weed one cell. Stand in their way, swing gates and set fence panels, so that the doorway is clear when the mail arrives.

    stet build
    tmp/main

It's made for a UTF-8 terminal of 80 by 24 or more. It looks best with 256 colors, works with 16, and respects NO_COLOR. It saves nothing, and every level is open from the start.

## Playing
The top of the screen lists every wind that's left before the mail. Arrows on the sand show what will roll if you wait.

- Weeds that touch side by side hook into a clump, which moves only if all of it can. It's gone once all of it is over the map's edge.
- In a gust (`⇒!`) no hook holds, and each weed with room ahead of it rolls.
- A post keeps the line of weeds that blows into it, and the rest of the clump tears away. It lights up first.

| Key | What it does |
|-|-|
| Arrows or W, A, S, D | Step. Walk into a shut gate to open it, or into a panel to lift it |
| Space or `.` | Wait a turn |
| E, then a direction | Swing a gate, or lift or set down a panel |
| U, Z or Backspace | Undo a turn |
| R | Start the level again |
| H | Get a hint |
| Enter | Go on, after a win |
| L, `?`, Q | List the levels, read the rules, quit |

To win the first level, press any key to leave the rules, and then Space, Up, Right, Space.

## What's proved
These hold for any map and any forecast, for each turn that finishes. They're about the game and its preview, and stop short of the keys and the screen.

- No weed disappears unless its whole clump is beyond the map's edge, and then it does. None appears from nowhere.
- A wind rolls each weed exactly one cell downwind, unless it's held: by something in its way, or through a chain of weeds that ends at one that's stopped. Only sand, the doorway and an open gate let a weed in.
- Two weeds that touch are parted only by a gust, or by a post that one of them is lined up against. The preview picks out that post before the keeper moves, whatever she then does. It picks out only posts that have snagged part of a clump.
- The preview lists exactly the weeds that will roll if she waits.
- A weed never shares a cell with another weed, the keeper or anything solid.
- The keeper may always wait. She may step to a cell beside her just if it's sand, doorway or an open gate, with no weed. She may use a cell beside her just if it has no weed, and has a gate or a panel, or is sand and she's carrying a panel.
- A turn makes the move that it's given before the wind blows, and nothing else changes the map. She can't jump, move a weed, a post or the doorway, make or remove a gate, or lose a panel.
- Playing and undoing never change the winds. The forecast is the winds that are left, and each turn blows its first.
- A refused move changes nothing in the game, and undo restores the position before the last turn.
- A level is won exactly when the last wind has blown and no weed is in the doorway.

## What's only tested
- That the screen shows the game. Tests read it back, and compare each cell's picture, the lit posts and the arrows with the position, on random maps and through random play of every level. They check the forecast and the status line on every turn too. The weeds' colors, the legend and the picture of a roll have only examples.
- That a window from 23 by 1 to 80 by 24 shows either the whole map and forecast, or that it's too small. This is tried on the first and last levels.
- That a key changes the game only while the map is on the screen, and that a gust or a lit post is showing before a clump breaks, even while weeds are rolling. These are tried by random play.
- That no character is drawn in the color of its background, with 16 colors or 256. This is tried on random maps and on each page.
- That no weed goes more than one cell beyond the edge, so that all are in sight at 80 by 24. This is tried in every position of every level.
- That each key makes the right move, and that a refusal gives the right reason.
- That a level's drawing and letters are read correctly, that every level can be won, that none is won by standing still, and that doing what the hints say wins.
- That a turn finishes, and that the terminal is put back. A script plays all twelve levels through the built program.

The wind is also compared with a separate model, on random maps. A level's drawing is checked at run time, when the level is opened.
