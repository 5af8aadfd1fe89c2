...............#####...........#########..........................##########..............
.....#######...#####....####....#######............##.........#######################.....
....###################..####...######.##.......##########################################
....##################...........##............###.######################################.
....##.....###########....###..............##..##..#############################....##....
............############.#####.............##..#################################....#.....
.............#################...............###################################..........
..............###############...............###################################...........
..............#############................###..##############################..#.........
..............############.................##.....#########################.#..##.........
...............###########.................######.....#####################...##..........
................#########.................###########.#####################...............
.................####....................##################################...............
..................###....................#############.#####..############................
...................#####.................##################....###..####..................
......................##.................##############.#.......#....###...#..............
.......................##.###.............###############.......#....#.....#..............
.........................######............##############.............#...................
.........................########..............#########.............#..##................
.........................#########..............#######...............#.##....#...........
.........................###########............#######...............###......##.........
.........................###########............#######..................#................
..........................#########.............#######.#....................##.#.........
...........................########.............#######.#..................#######........
...........................########.............######..#.................#########.......
...........................######................####.....................#########.......
...........................#####.................####.....................#########.......
...........................#####.................###......................#....####.......
...........................####.................................................##......#.
...........................##..........................................................##.
..........................###..........................................................#..
..........................##..............................................................
..........................................................................................
