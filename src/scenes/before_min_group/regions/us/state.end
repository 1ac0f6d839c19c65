
2672918090 2325 7 2 1656
