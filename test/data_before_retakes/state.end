
1471296461 15688 22 2 5004
