. 2.5,3 basalt,basalt,slate
# 2.5 quartz
- 2.5,3 turquoise
o 3 garnet

-----------------------------------------
.........................................
.........................................
.....####..###..####..####..###..####....
....##....##.##.#..##.#..##..#..##.......
....#.....#...#.#...#.#...#..#..#........
....#.....#...#.#...#.#...#..#..##.......
....#.....#####.#...#.#...#..#...###.....
....#.....#...#.#...#.#...#..#.....##....
....#.....#...#.#...#.#...#..#......#....
....##....#...#.#..##.#..##..#.....##....
.....####.#...#.####..####..###.####.....
.........................................
.........................................
ooooooooooooooooooooooooooooooooooooooooo
ooooooooooooooooooooooooooooooooooooooooo
