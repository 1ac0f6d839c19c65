
3303849726 2446 8 2 1783
