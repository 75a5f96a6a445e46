plot a width 10 depth 8 road front 9 allowance 200
