
2526815942 13271 17 2 5259
