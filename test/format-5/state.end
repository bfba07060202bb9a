
2165577968 66696 136 2 6313
