A 13.6 m trailer
  swept 243 m2, corrections: 1, reversed blind for 18.4 m
  docked: gap 0.01 m, offset -0.00 m, skew 0.000
  move 7 stopped after 11.99 m: trailer 1 is too near side 0 of the yard
  0.01 m from side 0 of the yard
  1.37 m from obstacle 1
  with a camera, reversed blind for 6.0 m
The same steering with a 16.1 m trailer
  swept 201 m2, corrections: 1, reversed blind for 18.4 m
  not docked: gap 14.18 m, offset -4.53 m, skew 0.458
  move 3 stopped after 6.39 m: trailer 1 is too near obstacle 1
  move 4 stopped after 0.00 m: trailer 1 is too near obstacle 1
  move 5 stopped after 0.00 m: trailer 1 is too near obstacle 1
  move 6 stopped after 3.78 m: the tractor is too near side 2 of the yard
  move 7 stopped after 3.78 m: trailer 1 is too near obstacle 1
  0.01 m from obstacle 1
  0.01 m from side 2 of the yard
  0.02 m from obstacle 3
The same track with a 16.1 m trailer
  swept 266 m2, corrections: 1, reversed blind for 18.6 m
  docked: gap 0.01 m, offset -0.00 m, skew 0.000
  0.01 m from side 0 of the yard
  1.21 m from obstacle 1
  following ended: finished
