# Dot to Dot Pages

Turns a line drawing into a dot-to-dot puzzle. It spends a fixed number of dots where the drawing
bends most, prints the tiny details, and puts each label where it can't be misread.

    stet build
    tmp/main examples/cat.txt tmp/cat

That saves `puzzle.svg` and `key.svg` in tmp/cat, ready to print on A4 or US Letter, and reports:

    Dots: 40, from 1 to 40
    Pencil lifts: 2
    Crowded dots: 6 (less than 10 mm from another)
    Long jumps: 5 (over 60 mm)
    Grade: medium

The child puts the pencil down at a ringed dot, and lifts it at a star. The page says so too.

No corner is lost, which means left over 3 mm from every line of the key, unless you ask for fewer
dots than the longest line has corners. Any other line that would lose one, such as a small star, is
printed whole. On the longest line, just that stretch is printed.

`--dots N` sets the number of dots, and `--count-by` is `ones`, `twos`, `fives` or `letters`:

    tmp/main examples/house.txt tmp/house --count-by letters
    tmp/main examples/shark.txt tmp/shark --dots 200
    dot-to-dot: could place only 68 of 200 dots legibly. Try --dots 68.

It exits with 1 if the dots don't fit, 2 for a bad drawing or option, and 3 if it can't save.

## Drawings
Each line of the file is one line of the drawing, as `x,y` points with spaces between them. y grows
downward. Any units will do, since the drawing is scaled to fill the page. To close a shape, repeat
its first point. `#` starts a comment.

    2,0 4,2 2,6 0,2 2,0   # a kite
    2,6 3,7 2,8           # its tail

## What's proved
For every puzzle that's made, with each label taken as a box around its text:
- Each dot has one label. Numbers go up by the chosen step, with no gaps or repeats.
- Every point of a label is closer to its own dot than to any other dot.
- No label overlaps another, covers another dot's center, or leaves the page's margins.
- Once the dots have been split into runs, the first of each run is marked for the pencil to land,
  the last for it to lift, and no others are.
- More crowded dots or long jumps never make the grade easier. Counting them is only tested.

Checked on every run: the puzzle has exactly the dots asked for, each is in a run of two or more,
and each label found a place. The plan is searched for lost corners, and mended until it has none
that it mustn't. Finding the corners, and that search, are only tested.

## What's only tested
- That letters follow the alphabet, and that labels stay off printed lines.
- That the SVG shows these dots, labels and marks, and that the text fits its box. The tests read
  the finished pages back, for the samples and for random drawings.
- Where the dots go: that corners are kept, details are printed and the key looks like the drawing.
  The tests find the corners of random drawings for themselves, and look for each in the key.
- That the count which is offered when the dots don't fit does work, and keeps the corners.
