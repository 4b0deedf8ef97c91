// The chalet's figures. # is black, o is white, and a dot is clear.

pub const bird_quiet = """
  ......###.......
  .....#ooo#......
  ....#o#ooo#.....
  .####ooooo#.....
  ...##ooooo#...##
  ....#oooooo###o#
  ....#oo####ooo#.
  ....#ooo###oo#..
  .....#oooooo#...
  ......######....
  .......#..#.....
  ################
  """

pub const bird_calling = """
  ......###....#..
  ##...#ooo#..#o#.
  .###.#o#oo##oo#.
  ...##ooooo#oo#..
  .####ooooo#o#.##
  ##..#ooooo#o##o#
  ....#oooooooo#..
  ....#oooooooo#..
  .....#oooooo#...
  ......######....
  .......#..#.....
  ################
  """

pub const axe_up = """
  .......####.........
  ......#####.........
  ......###.#.........
  ...###.....#........
  ..#####....#........
  .#######..#.........
  ..#ooo#..##.........
  ..#oo##.##..........
  ..#ooo###...........
  ...#####............
  ..#####.............
  ..#####.............
  ..#####.............
  ..#####.......###...
  ..#ooo#.......#o#...
  ..#####.......#o#...
  ..##.##.......#o#...
  ..##.##.....#######.
  ..##..##....#o#o#o#.
  ..##..##....#o#o#o#.
  ..###.###...#######.
  """

pub const axe_down = """
  ....................
  ....................
  ....................
  ....................
  .....###............
  ....#####...........
  ...#######..........
  ....#ooo#...........
  ....#oo##...........
  ....#ooo#...........
  ...#####............
  ..########....###...
  ..#####.#########...
  ..#####....#..###..#
  ..#ooo#....##..#..##
  ..#####.....##...##.
  ..##.##......##.##..
  ..##.##.....#######.
  ..##..##....#o#o#o#.
  ..##..##....#o#o#o#.
  ..###.###...#######.
  """

pub const dancers_apart = """
  ...###.........###....
  ..#####.......#####...
  .#######.....##ooo##..
  ..#ooo#......###oo##..
  ..#oo##......##ooo##..
  ..#ooo#.......#ooo#.#.
  #..###.........###..#.
  #.#####.......#####.#.
  ###############ooo###.
  ..#####.......#ooo#...
  ..#####.......#####...
  ..#ooo#......#o#o#o#..
  ..#####.....#oo#o#oo#.
  ..##.##....#oo#ooo#oo#
  ..##.###...###########
  ..##..###.....#...#...
  ..##...##.....#...#...
  .###.........##...##..
  """

pub const dancers_close = """
  .....###..##..###.....
  ....#####.##.#####....
  ...########.###ooo#...
  ....#ooo#.#.#.##oo##..
  ....#oo##.#.###ooo##..
  ....#ooo##...##ooo#...
  .....####.....####....
  ....#####.....#####...
  ...######.....#ooo##..
  ..#.#####.....#ooo#.#.
  ...######.....######..
  ....#ooo#....#o#o#o#..
  ....#####....#o#o#o#..
  ....##.##...#oo#o#oo#.
  ....##.##...#########.
  ....##.##......#.#....
  ....##.##......#.#....
  ....######....##.##...
  """

pub const cat_stride = """
  .o.........o#ooo#o
  o#o........o##o##o
  o#o........o#####o
  o#o........o#o#o#o
  o#oooooooooo#####o
  .o##############o.
  .o###########ooo..
  .o###########o....
  o##ooooooooo##o...
  o#o.........o##o..
  """

pub const cat_step = """
  .o.........o#ooo#o
  o#o........o##o##o
  o#o........o#####o
  o#o........o#o#o#o
  o#oooooooooo#####o
  .o##############o.
  .o###########ooo..
  .o###########o....
  ..o##oooooo##o....
  ...o##o..o##o.....
  """

pub const owl = """
  .#.......#.
  .#########.
  ##ooo#ooo##
  ##o#o#o#o##
  ##ooo#ooo##
  #####o#####
  ###########
  ##o#o#o#o##
  ###o#o#o###
  .#########.
  ...#...#...
  """

pub const owl_blinking = """
  .#.......#.
  .#########.
  ###########
  ###########
  ##ooo#ooo##
  #####o#####
  ###########
  ##o#o#o#o##
  ###o#o#o###
  .#########.
  ...#...#...
  """

pub const moon = """
  ....####...
  ..####.....
  .####......
  .###.......
  ####.......
  ####.......
  ####.......
  .####.....#
  .######.###
  ..########.
  ....####...
  """

pub const small_puff = """
  .##.
  #oo#
  .##.
  """

pub const large_puff = """
  ..###...
  .#ooo##.
  #oooooo#
  .######.
  """
