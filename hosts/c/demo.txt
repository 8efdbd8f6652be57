Four panes are docked.
  [Parts]........| Model [Drawing]................................
  ...............|................................................
  ...............|................................................
  ...............|................................................
  ...............|................................................
  ...............|................................................
  ...............|------------------------------------------------
  ...............|[Log]...........................................
  ...............|................................................
Drawing hovers over the right side of Model.
  [Parts]........|[Model]................|[Drawing]###############
  ...............|.......................|########################
  ...............|.......................|########################
  ...............|.......................|########################
  ...............|.......................|########################
  ...............|.......................|########################
  ...............|------------------------------------------------
  ...............|[Log]...........................................
  ...............|................................................
It's dropped. Then the left divider is dragged, and pushes the next.
  [Parts].................|[Model]...........|[Drawing]...........
  ........................|..................|....................
  ........................|..................|....................
  ........................|..................|....................
  ........................|..................|....................
  ........................|..................|....................
  ........................|---------------------------------------
  ........................|[Log]..................................
  ........................|.......................................
Model is closed.
  [Parts].................|[Drawing]..............................
  ........................|.......................................
  ........................|.......................................
  ........................|.......................................
  ........................|.......................................
  ........................|.......................................
  ........................|---------------------------------------
  ........................|[Log]..................................
  ........................|.......................................
Model is reopened.
  [Parts].................|[Model]...........|[Drawing]...........
  ........................|..................|....................
  ........................|..................|....................
  ........................|..................|....................
  ........................|..................|....................
  ........................|..................|....................
  ........................|---------------------------------------
  ........................|[Log]..................................
  ........................|.......................................
Log is maximized.
  [Log]...........................................................
  ................................................................
  ................................................................
  ................................................................
  ................................................................
  ................................................................
  ................................................................
  ................................................................
  ................................................................
