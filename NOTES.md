# Notes

## Open questions
SPEC.md is a short brief. These are the readings that were chosen, for the owner to confirm.

- **When does a clear doorway count?** At the moment the mail arrives, after the last wind. A doorway that was clear earlier and has filled again loses, and so shelter matters.
- **What is it to shelter and deflect?** The keeper, a shut gate and a panel each stop the weeds that blow against them, so that a later wind takes those along another line. Nothing casts a wind shadow, and no weed rolls sideways.
- **What happens to a clump that is partly over the edge?** It stays whole, and can blow back. It's gone once all of it has crossed. Dropping it a weed at a time could split it with no gust or post.

## Rules that must always hold
1. No weed disappears except across the map's edge, and none appears from nowhere.
2. After each of my turns, every loose weed rolls exactly one cell downwind. A weed stays put only if something holds it.
3. A clump moves whole or not at all. It breaks only at a gust or a post that I was shown before I moved.
4. The winds that I'm shown are the winds that blow, whatever I do.
5. I can't push a weed, and a weed never lands on me, on another weed or on anything solid.
6. I win exactly when the mail arrives at a clear doorway.
7. Every level can be won, and none by standing still.
