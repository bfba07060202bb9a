
1340763304 19481 33 2 4792
