# Dot to Dot Pages

Turns a line drawing into a dot-to-dot puzzle. It spends a fixed number of dots where the drawing
bends most, prints the tiny details, and puts each label where it can't be misread.

    stet build
    tmp/main examples/cat.txt tmp/cat

That saves `puzzle.svg` and `key.svg` in tmp/cat, ready to print on A4 or US Letter, and reports:

    Dots: 40, from 1 to 40
    Pencil lifts: 2
    Crowded dots: 6 (less than 10 mm from another)
    Long jumps: 5 (over 60 mm)
    Grade: medium

The child puts the pencil down at a ringed dot, and lifts it at a star. The page says so too.

No corner is lost, which means left over 3 mm from every line of the key, unless you ask for fewer
dots than the longest line has corners. Any other line that would lose one, such as a small star, is
printed whole, and so is one that the pencil would miss by over 6 mm. On the longest line, just the
stretch that would lose a corner is printed. So is a bend of over 6 mm that has no room for its dot,
as long as the child is left something to draw.

With few dots that line is simplified. If the key loses a corner, or leaves any part of the drawing
over 6 mm from every line, the pages are still saved, and the report ends with a warning:

    Warning: some of the drawing's shape is lost. Try --dots 48.

That count gives no warning, and one fewer wouldn't do. If no such count is found, the warning says
"Look at the key."

`--dots N` sets the number of dots, and `--count-by` is `ones`, `twos`, `fives` or `letters`:

    tmp/main examples/house.txt tmp/house --count-by letters
    tmp/main examples/shark.txt tmp/shark --dots 200
    dot-to-dot: could place only 68 of 200 dots legibly. Try --dots 68.

That count works, but a larger one may work too.

It exits with 1 if the dots don't fit, 2 for a bad drawing or option, and 3 if it can't save.

## Drawings
Each line of the file is one line of the drawing, as `x,y` points with spaces between them. y grows
downward. Any units will do, since the drawing is scaled to fill the page. To close a shape, repeat
its first point. `#` starts a comment.

    2,0 4,2 2,6 0,2 2,0   # a kite
    2,6 3,7 2,8           # its tail

Shapes may share a side, a part of one or a curve, and the child draws it once. The longer line
keeps it, or the earlier if they're equally long, and a line that goes back over itself keeps its
first pass. Sides are shared where they're within 0.2 mm of each other on the page. Lines that only
come that close as they cross or touch, like a wheel and the ground, stay as they are.

## What's proved
For every puzzle that's made, with each label taken as a box around its text:
- Each dot has one label. Numbers go up by the chosen step, and letters go from A to Z and on with
  AA, with no gaps or repeats.
- Every point of a label is closer to its own dot than to any other dot.
- No label overlaps another, or comes within 8 mm of the page's edge or 26 mm of its foot.
- No label's text touches the spot, the ring or the star of any dot. For other dots than its own,
  this rests on the check that dots are 6 mm apart.
- The rings are at the first dot and at each dot that follows a star, and the last dot is a star, so
  each dot is joined to another. These marks are at the ends of the runs that were planned, and the
  key's lines are just those that the marks call for.
- The grade counts exactly the dots that are less than 10 mm from another, and the jumps of over
  60 mm. More of either never makes it easier.

And for the command:
- The count that's offered when the dots don't fit is 0, or else a smaller one that isn't refused.
- A count that a warning suggests is larger than the one asked for, and is neither refused nor
  warned of. One dot fewer is one or the other. Whether a key deserves the warning is only tested,
  and so is that a count is found.
- No file or folder is changed until the puzzle has been made, and no page until the folder has been
  locked. That the lock is held until both pages are saved is only tested.

The proofs stop at the puzzle's dots, labels and marks, before they're written as SVG. They don't
say that the command ends, that it never panics, or that it accepts any drawing.

## What's checked on every run
The puzzle has exactly the dots asked for, they're at least 6 mm apart, each run has two or more,
and each label found a place. The plan is searched for lost corners and bends, and mended until it
has none that it mustn't. Finding the corners, and that search, are only tested.

## What's only tested
The tests read the finished pages back, for the samples and for random scribbles, stars, smooth
curves, shaky hand-drawn shapes and pages of small shapes.
- The SVG shows these dots, labels and marks, and the text fits its box.
- No line of the drawing passes through any part of a label.
- Corners are kept, with as few as one dot for each corner of the longest line. The tests measure
  the corners for themselves, and look for each in the key.
- The drawing is only scaled and centered. Each part of it is printed or lies along a run, in order,
  and nothing else is printed.
- With half as many dots again as it takes to follow a drawing within 2 mm, the key is within 6 mm
  of all of it, and within 3 mm of a single smooth curve. With fewer, that's measured only on the
  samples, and on every line but the longest that has dots.
- A page of small, separate shapes takes any count from 8 to 49.
- Giving a line or a part of it again doesn't change the puzzle.
- A drawing with shared stretches has the pages of one that leaves them out by hand, and its key is
  no longer than the drawing with each counted once. That's on squared paper at any angle. Shared
  curves, crossings, circles that touch and fine hatching are tested on examples.
- The report and the grade are what the tests count again on the saved key.
- The count that's offered keeps the corners. On these drawings it's 0 only if they're all tiny
  details or have no room for labels, and about half as many again would be refused or lose a corner.
- The warning is there when the tests, measuring the saved key, find a corner lost or a part missed
  by over 6.1 mm, and not when they find every corner kept and every part within 5.4 mm. The exact
  limits are tested on examples. On these drawings a count is suggested whenever the most that fit
  would keep the shape.
- Neither a save that fails nor two runs at once leave a key beside another puzzle.
