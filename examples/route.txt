level: Porch
lesson: Keep it out.
winds: ssnn
..###..
..#D#..
...O...
K......
.......

level: Two Doors
winds: sssnnN
panels: 1
.#####.
.#D#D#.
..O.O..
.K.....
......Y
.......
