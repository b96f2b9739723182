
2822536341 7068 11 2 5485
