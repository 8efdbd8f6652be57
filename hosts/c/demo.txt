Four panes are docked.
  [Parts]........| Model [Drawing]................................
  ...............|................................................
  ...............|................................................
  ...............|................................................
  ...............|................................................
  ...............|................................................
  ...............|------------------------------------------------
  ...............|[Log]...........................................
  ...............|................................................
Drawing hovers over the right side of Model.
  [Parts]........|[Model]................|[Drawing]###############
  ...............|.......................|########################
  ...............|.......................|########################
  ...............|.......................|########################
  ...............|.......................|########################
  ...............|.......................|########################
  ...............|------------------------------------------------
  ...............|[Log]...........................................
  ...............|................................................
It's dropped. Then the left divider is dragged, and pushes the next.
  [Parts].................|[Model]...........|[Drawing]...........
  ........................|..................|....................
  ........................|..................|....................
  ........................|..................|....................
  ........................|..................|....................
  ........................|..................|....................
  ........................|---------------------------------------
  ........................|[Log]..................................
  ........................|.......................................
Model is closed.
  [Parts].................|[Drawing]..............................
  ........................|.......................................
  ........................|.......................................
  ........................|.......................................
  ........................|.......................................
  ........................|.......................................
  ........................|---------------------------------------
  ........................|[Log]..................................
  ........................|.......................................
Model is reopened.
  [Parts].................|[Model]...........|[Drawing]...........
  ........................|..................|....................
  ........................|..................|....................
  ........................|..................|....................
  ........................|..................|....................
  ........................|..................|....................
  ........................|---------------------------------------
  ........................|[Log]..................................
  ........................|.......................................
Log is maximized.
  [Log]...........................................................
  ................................................................
  ................................................................
  ................................................................
  ................................................................
  ................................................................
  ................................................................
  ................................................................
  ................................................................
A second workspace is arranged, for drafting.
   Parts [Log]..|[Drawing]........................................
  ..............|.................................................
  ..............|.................................................
  ..............|.................................................
  ..............|.................................................
  ..............|.................................................
  ..............|.................................................
  ..............|.................................................
  ..............|.................................................
The user switches to the first workspace.
  [Parts].................|[Model]...........|[Drawing]...........
  ........................|..................|....................
  ........................|..................|....................
  ........................|..................|....................
  ........................|..................|....................
  ........................|..................|....................
  ........................|---------------------------------------
  ........................|[Log]..................................
  ........................|.......................................
The user switches back to the second.
   Parts [Log]..|[Drawing]........................................
  ..............|.................................................
  ..............|.................................................
  ..............|.................................................
  ..............|.................................................
  ..............|.................................................
  ..............|.................................................
  ..............|.................................................
  ..............|.................................................
The first is saved as dock:1:0/1/2/h9,10/3/v3,1/h8,13:0,1,2,3:1,3,0,2::a411815d.
The second is saved as dock:1:0,3/1/2/h9,10/h2,7:0,2,3:1,0,2,3::1ee2c2a0.
