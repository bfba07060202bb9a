
4079664394 18480 23 2 5279
