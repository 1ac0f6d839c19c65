
738597546 3009 12 2 2284
