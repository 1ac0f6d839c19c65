
3656327463 3172 12 2 2341
