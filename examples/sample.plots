# Sizes are in metres. Left and right are as seen from the front road.

plot house
  width 9 depth 15
  road front 7.5
  far 1.5

plot corner
  width 24 depth 30
  road front 18
  road left 9
  far 2

plot sliver
  width 3.5 depth 12
  road front 3
  allowance 50
