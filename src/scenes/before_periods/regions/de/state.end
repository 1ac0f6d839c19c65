
4032656488 2241 7 2 1656
