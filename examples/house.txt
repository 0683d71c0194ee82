# A house. Each line is a list of x,y points, and y grows downward.
10,50 10,100 90,100 90,50                       # walls
0,50 50,8 66,21.4 66,10 78,10 78,31.5 100,50 0,50   # roof and chimney
22,100 22,68 42,68 42,100                       # door
56,64 80,64 80,84 56,84 56,64                   # window
68,64 68,84
56,74 80,74
37,84 39,84 39,86 37,86 37,84                   # doorknob
50,28 54,32 50,36 46,32 50,28                   # attic window
