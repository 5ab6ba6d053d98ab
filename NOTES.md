# Notes

## Open questions
SPEC.md is a short brief. These are the readings that were chosen, for the owner to confirm.

- **When does a clear doorway count?** At the moment the mail arrives, after the last wind. A doorway that was clear earlier and has filled again loses, and so shelter matters. If the first clear moment counted, levels 1 and 2 would be won by standing still.
- **What is it to shelter and deflect?** The keeper, a shut gate and a panel each stop the weeds that blow against them, so that a later wind takes those along another line. Nothing casts a wind shadow, and no weed rolls sideways.
- **What happens to a clump that is partly over the edge?** It stays whole, and can blow back. It's gone once all of it has crossed. Dropping it a weed at a time could split it with no gust or post.
- **Should a window under 80 by 24 be refused?** A level is played in any window that fits its map. With no room around the map, weeds and arrows beyond the edge aren't drawn, though in these twelve levels such a weed never affects one on the map. The rules are cut short below 80 by 23, and the list of levels below 17 rows. Refusing would also shut out 80 by 23, which is what tmux leaves of 80 by 24.

## Rules that must always hold
1. No weed disappears except across the map's edge, and none appears from nowhere.
2. After each of my turns, every loose weed rolls exactly one cell downwind. A weed stays put only if something holds it.
3. A clump moves whole or not at all. It breaks only at a gust or a post that I was shown before I moved.
4. The winds that I'm shown are the winds that blow, whatever I do.
5. I can't push a weed, and a weed never lands on me, on another weed or on anything solid.
6. I win exactly when the mail arrives at a clear doorway.
7. Every level can be won, and none by standing still.

## Other rules
- Swinging a gate, and lifting or setting a panel, each take a turn. A refused move takes none, and the screen says why.
- The keeper can't leave the map. She may stand in the doorway, which still counts as clear.
- A gate can't be shut on a weed. A panel stands only on bare sand, so never in the doorway or a gateway.
- Weeds that a gust or a post has parted hook again if they still touch when the turn ends.
- A post cuts only what the wind drives straight into it. Walls, fences and cacti never cut.
- Hints know one solution for each level. Off that route they say how far to undo, even if another win is still possible.
- The list of levels marks those won since the program started.
- In a window too small for the map, a message takes its place, over the other lines if it must, and only L, `?` and Q work. The legend is dropped first.
- Keys work while the weeds are drawn rolling, when the forecast and the lit posts are already those of the next wind. Keys that arrive together are all played, though the screen isn't drawn between them.
- The part of a clump that's over the edge is drawn only as far as the window has room, which is at least one cell at 80 by 24. No level may take a weed further than that.
- Ctrl-H counts as Backspace, since some terminals send it for that key.
