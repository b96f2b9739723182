
3322380922 15262 6 3 14593
