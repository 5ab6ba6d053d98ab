# Tumbleweed Delivery

A puzzle for the terminal, in twelve levels. The only door of a desert post office is buried in tumbleweeds, which are too prickly to push. After each of your turns, the wind rolls every loose weed one cell. Stand in their way, swing gates and set fence panels, so that the doorway is clear when the mail arrives.

    stet build
    tmp/main

It's made for a UTF-8 terminal of 80 by 24 or more, and respects NO_COLOR. It saves nothing, and every level is open from the start.

## Playing
The top of the screen lists every wind that's left before the mail. Arrows on the sand show what will roll if you wait.

- Weeds that touch side by side hook into a clump, which moves only if all of it can. It's gone once all of it is over the map's edge.
- In a gust (`⇒!`) no hook holds, and each weed with room ahead of it rolls.
- A post keeps the line of weeds that blows into it, and the rest of the clump tears away. It lights up first.

| Key | What it does |
|-|-|
| Arrows or W, A, S, D | Step. Walk into a shut gate to open it, or into a panel to lift it |
| Space or `.` | Wait a turn |
| E, then a direction | Swing a gate, or lift or set down a panel |
| U, Z or Backspace | Undo a turn |
| R | Start the level again |
| H | Get a hint |
| Enter | Go on, after a win |
| L, `?`, Q | List the levels, read the rules, quit |

To win the first level, press any key to leave the rules, and then Space, Up, Right, Space.

## What's proved
These hold for any map and any forecast, for each turn that finishes.

- No weed disappears unless it's beyond the map's edge, and none appears from nowhere.
- A wind rolls each weed exactly one cell downwind, unless it's held: by something in its way, or through a chain of weeds that ends at one that's stopped.
- Two weeds that touch move together, unless the wind is a gust or a post has snagged just one of them.
- A weed never shares a cell with another weed, the keeper or anything solid. The keeper can't move a weed, a post or the doorway, or lose a panel.
- Playing and undoing never change the winds, and each turn blows the first one in the forecast.
- A refused move changes nothing in the game, and undo restores the position before the last turn.
- A level is won exactly when the last wind has blown and no weed is in the doorway.

## What's only tested
- That the screen shows a gust or a lit post before every break, whatever the keeper does.
- Which tiles are solid, which way each direction points, which of the keeper's moves are allowed and what they do, and that a clump that's wholly over the edge is dropped. The wind is also compared with a separate model, on random maps.
- That every level can be won, that none is won by standing still, and that following the hints wins.
- The keys, the drawing, and putting the terminal back. A script plays all twelve levels through the built program.

A level's drawing is checked at run time, when the level is opened.
