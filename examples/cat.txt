# A sitting cat.

# outline
22,0 36,12 38,11.3 40.2,10.9 42.6,10.6 45,10.5 47.4,10.6 49.8,10.9 52,11.3 54,12 68,0 70,22 71.7,26.5 72.4,30.9 72.1,35.1 71,39 69.1,42.5 66.6,45.6 63.5,48.1 60,50 66.3,55.1 71.6,61.3 75.8,68.4 79,76 81.1,84 81.9,92.2 81.6,100.3 80,108 85.9,106.5 90.3,103.8 93.4,100.2 95.2,95.8 96.1,90.9 96,85.8 95.3,80.7 94,76 93.8,72.5 94.5,69.8 95.8,67.7 97.6,66.5 99.7,66.2 101.7,67 103.6,68.9 105,72 107.4,81.5 107.9,90.5 106.6,98.6 103.6,105.8 99,111.7 92.8,116.2 85.1,119 76,120 24,120 20.8,119.6 18.5,118.4 17.2,116.8 16.9,114.9 17.4,112.9 18.8,111.1 21,109.8 24,109 20.9,101.6 19,93.7 18.3,85.7 18.8,77.6 20.2,69.8 22.6,62.5 25.9,55.8 30,50 26.5,48.1 23.4,45.6 20.9,42.5 19,39 17.9,35.1 17.6,30.9 18.3,26.5 20,22 22,0

# eyes
37.2,27 36.9,28.5 36.1,29.6 35,30 33.9,29.6 33.1,28.5 32.8,27 33.1,25.5 33.9,24.4 35,24 36.1,24.4 36.9,25.5 37.2,27
57.2,27 56.9,28.5 56.1,29.6 55,30 53.9,29.6 53.1,28.5 52.8,27 53.1,25.5 53.9,24.4 55,24 56.1,24.4 56.9,25.5 57.2,27

# nose and mouth
45,37 42.5,34 47.5,34 45,37
45,37 44.2,39.4 42.4,40.6 40.4,40.5 39,39
45,37 45.8,39.4 47.6,40.6 49.6,40.5 51,39

# whiskers
34,36 26,34
34,39 26,41
56,36 64,34
56,39 64,41

# legs
37,82 37.7,89.9 38.4,98.8 38.8,108.7 39,120
55,82 54.3,89.9 53.6,98.8 53.2,108.7 53,120
