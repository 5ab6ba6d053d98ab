// The puzzles, in the order that they teach the rules.
import ./level { Level }

pub const all: List<Level> = [
  Level {
    name: "Stand in the Way",
    lesson: "The next winds blow the doorway clear, and the last ones blow it full again. Stand "
      + "where the weeds would roll, and keep them out until the mail comes.",
    drawing: """
      ...####..
      ...#DD#..
      ....OO...
      .Y.......
      ...K...Y.
      """,
    winds: "ssnn",
  },
  Level {
    name: "Hooked",
    lesson: "Weeds that touch side by side hook together. Stop any one weed of a clump, and all "
      + "of it stays put.",
    drawing: """
      ...####...
      ...#DD#...
      ....OO..o.
      .oKY......
      ...Y......
      ..........
      """,
    winds: "swwwnn",
  },
  Level {
    name: "Bad Company",
    lesson: "The last wind would free the doorway, if no stray had hooked onto the weed there "
      + "and caught on a cactus. Hold the stray back.",
    drawing: """
      ...###...
      ...#D#...
      ...#O#...
      ..Y...K..
      ...oY.o..
      ......o..
      """,
    winds: "nnneees",
  },
  Level {
    name: "The Corral",
    lesson: "Walk into a shut gate to open it. That takes a turn, and the wind doesn't wait.",
    drawing: """
      ...####...
      ...#DD#..Y
      .===OO===.
      .=.o...K=.
      .===G====.
      Y.........
      """,
    winds: "nnneees",
  },
  Level {
    name: "The Long Way Round",
    lesson: "A shut gate holds weeds back while you're elsewhere. To shut one, press E and then "
      + "its direction.",
    drawing: """
      ...####...
      ...#DD#...
      .===OO===o
      .G...o..gK
      .====G===o
      Y...Y.....
      """,
    winds: "sswswwwss",
  },
  Level {
    name: "A Second Pair of Hands",
    lesson: "You start with a fence panel, which stops weeds as well as you do. To set it "
      + "down, press E and then a direction.",
    drawing: """
      ...####...
      Y..#DD#...
      .Y..OO....
      ....K.....
      ..........
      .o..o.....
      """,
    winds: "nnnenww",
    panels_in_hand: 1,
  },
  Level {
    name: "Borrowed Fence",
    lesson: "Walk into a panel to pick it up. This one would do more good somewhere else.",
    drawing: """
      ...####...
      ...#DD#...
      ...#OO#...
      ...oKP.o..
      .....oY...
      ....Y.....
      """,
    winds: "nnneeessn",
  },
  Level {
    name: "The Hitching Post",
    lesson: "A post keeps the line of weeds that blows into it, and the rest of the clump tears "
      + "away. It lights up the turn before it cuts.",
    drawing: """
      ..#####...
      ..#DDD#...
      ...OOOo...
      ...!.K..Y.
      ..Y.......
      ..........
      """,
    winds: "ssswwnn",
  },
  Level {
    name: "Gust Front",
    lesson: "A double arrow is a gust. No hook holds in a gust, so every weed with room ahead "
      + "of it rolls.",
    drawing: """
      ...####..
      ...#DD#..
      ...#OO#..
      .....o...
      .....Y...
      ...o.KoY.
      """,
    winds: "nnneeEs",
  },
  Level {
    name: "Anchor Chain",
    lesson: "Those strays are about to anchor the whole pile. It's a long walk, so start now.",
    drawing: """
      .....####..
      .....#DD#..
      ......OOo..
      ==g==......
      ....=...!.Y
      ...KG..o...
      .Y.o=..o...
      """,
    winds: "nnnwwweeenn",
  },
  Level {
    name: "Dust Devil",
    lesson: "One panel and one gust. Think about what the pile should catch on once it's out.",
    drawing: """
      ...####...
      ...#DD#..o
      ...#OO....
      .....oK...
      Y.....o.Y.
      o.o.......
      """,
    winds: "nneeEnnnww",
    panels_in_hand: 1,
  },
  Level {
    name: "Special Delivery",
    lesson: "A gate, a panel, a post and a gust, and the whole town is waiting for its letters.",
    drawing: """
      ...#####...
      ...#DDD#...
      ....OOO....
      .o...oo.!..
      ==G=Y.o=g==
      ...K.......
      ..o....Y...
      """,
    winds: "nnnennwwWeee",
    panels_in_hand: 1,
  },
]
