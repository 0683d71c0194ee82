# A shark, whose teeth are too fine for dots.

# outline
0,36 6.3,31.2 13.2,27.3 20.5,24.2 28,21.8 35.5,20 42.8,18.8 49.7,18.2 56,18 57.7,14.4 59.7,11.2 62.1,8.4 64.8,6 67.7,3.9 70.9,2.2 74.3,0.9 78,0 76.7,2.9 75.8,5.7 75.2,8.3 75,10.8 75.2,13.1 75.8,15.5 76.7,17.7 78,20 84.7,21.3 91.1,22.9 97.3,24.7 103.2,26.6 108.9,28.6 114.3,30.5 119.3,32.4 124,34 126.3,30.3 128.9,26.9 131.6,23.7 134.5,20.8 137.6,18.1 140.9,15.7 144.3,13.7 148,12 145.9,16.9 144.2,21.1 142.8,24.8 141.6,28.1 140.7,31.1 140,33.8 139.4,36.4 139,39 139.4,41.6 140,44.1 140.6,46.7 141.4,49.4 142.3,52.2 143.4,55.2 144.6,58.4 146,62 142.3,60.4 138.9,58.7 135.6,56.8 132.6,54.8 129.8,52.6 127.3,50.5 125,48.2 123,46 116.6,48.2 110.1,50.3 103.5,52.2 96.9,53.9 90.2,55.3 83.5,56.5 76.7,57.4 70,58 70.2,60.9 70.7,63.7 71.5,66.3 72.5,68.8 73.7,71.1 75.1,73.5 76.5,75.7 78,78 73.6,77 69.4,75.4 65.4,73.4 61.8,71 58.3,68.2 55.2,65.1 52.4,61.6 50,58 44.1,57.6 38.4,57 33.1,56.4 28,55.6 23.3,54.7 19.1,53.6 15.3,52.4 12,51 30,46 28,48.5 26,45.1 24,47.6 22,44.2 20,46.8 18,43.3 16,45.9 14,42.4 12,45 10,41.5 8,44 6,40.6 0,36

# eye
26,33 25.7,34 25,34.7 24,35 23,34.7 22.3,34 22,33 22.3,32 23,31.3 24,31 25,31.3 25.7,32 26,33

# gills
42,35 43.1,37.2 43.5,39.5 43.1,41.8 42,44
46,35 47.1,37.2 47.5,39.5 47.1,41.8 46,44
50,35 51.1,37.2 51.5,39.5 51.1,41.8 50,44
