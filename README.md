# Dot to Dot Pages

Turns a line drawing into a dot-to-dot puzzle. It spends a fixed number of dots where the drawing
bends most, prints the tiny details, and puts each label where it can't be misread.

    stet build
    tmp/main examples/cat.txt tmp/cat

That saves `puzzle.svg` and `key.svg` in tmp/cat, ready to print on A4 or US Letter, and reports:

    Dots: 40, from 1 to 40
    Pencil lifts: 2
    Crowded dots: 6 (less than 10 mm from another)
    Long jumps: 5 (over 60 mm)
    Grade: medium

The child puts the pencil down at a ringed dot, and lifts it at a star. The page says so too.

No corner is lost, which means left over 3 mm from every line of the key, unless you ask for fewer
dots than the longest line has corners. Any other line that would lose one, such as a small star, is
printed whole, and so is one that the pencil would miss by over 6 mm. On the longest line, just the
stretch that would lose a corner is printed. So is a bend of over 6 mm that has no room for its dot,
as long as the child is left something to draw.

With few dots that line is simplified. If the key loses a corner, or leaves any part of the drawing
over 6 mm from every line, the pages are still saved, and the report ends with a warning:

    Warning: some of the drawing's shape is lost. Try --dots 48.

That count gives no warning, and one fewer wouldn't do. If no such count is found, the warning says
"Look at the key."

`--dots N` sets the number of dots, and `--count-by` is `ones`, `twos`, `fives` or `letters`:

    tmp/main examples/house.txt tmp/house --count-by letters
    tmp/main examples/shark.txt tmp/shark --dots 200
    dot-to-dot: could place only 68 of 200 dots legibly. Try --dots 68.

That count works, but a larger one may work too. An outline of straight sides takes any count that
fits with a dot on each corner and the rest spread evenly, so a square takes up to 96.

`--start N` makes N the first label, and the rest go on from it by the chosen step. N is a whole
number from 0 to 1000, and can't be used with letters:

    tmp/main examples/cat.txt tmp/cat --start 41                   # 41 to 80
    tmp/main examples/cat.txt tmp/cat --start 1 --count-by twos    # 1, 3, 5 and so on to 79

It's the same puzzle with new labels: the dots, their order, the marks, the printed lines and the
grade don't change. So if longer labels have no legible place beside those dots, it's refused:

    tmp/main examples/cat.txt tmp/cat --start 1000
    dot-to-dot: could place only 30 of 40 dots legibly. Try --dots 30. All 40 fit without --start.

With a cramped drawing, that count may be too few to keep its shape, and then you're warned.

It exits with 1 if the dots don't fit, 2 for a bad drawing or option, and 3 if it can't save.

## Drawings
A drawing is an [SVG file](#svg-drawings) or lists of points. In those, each line of the file is one
line of the drawing, as `x,y` points with spaces between them. y grows downward. Any units will do,
since the drawing is scaled to fill the page. To close a shape, repeat its first point. `#` starts a
comment.

    2,0 4,2 2,6 0,2 2,0   # a kite
    2,6 3,7 2,8           # its tail

Shapes may share a side, a part of one or a curve, and the child draws it once. The longer line
keeps it, or the earlier if they're equally long, and a line that goes back over itself keeps its
first pass. Sides are shared where they're within 0.2 mm of each other on the page. Lines that only
come that close as they cross or touch, like a wheel and the ground, stay as they are.

## SVG drawings
A file that begins with `<` is SVG, whatever its name. It gives the pages that its outlines would
give as points. Here the head hides part of the ear, and the paper isn't drawn:

    <svg xmlns="http://www.w3.org/2000/svg" viewBox="0 0 100 100">
      <rect width="100%" height="100%" fill="white"/>
      <g fill="tan" stroke="black">
        <circle cx="25" cy="25" r="15"/>
        <ellipse cx="50" cy="55" rx="40" ry="35"/>
      </g>
    </svg>

For a larger one, try `tmp/main examples/bear.svg tmp/bear`.

**Drawn:** `path`, `line`, `polyline`, `polygon`, `rect`, `circle` and `ellipse`, with groups,
transforms and `use`. Lengths may have units or be percentages. Each shape or subpath is one line,
and an open one with a fill and no stroke is closed. Curves are followed within 0.1 mm on the page.

**Not drawn:**
- What a browser wouldn't show: unused definitions, an editor's own data, and shapes that are hidden
  by `display`, `visibility` or zero opacity, or have neither fill nor stroke. A stroke of width 0
  is no stroke.
- The paper, which is any shape with no stroke whose fill covers the canvas. That's the `viewBox`,
  or without one the width and height. It may fall short at the left and right by 1% of the width,
  and at the top and bottom by 1% of the height.
- Whatever a later shape's fill covers. Only a plain, opaque color covers, and not if the shape has
  its own clip, mask or filter. In a group that's see-through, clipped, masked or filtered, it
  covers only that group's shapes. A line along the fill's edge is shared.

**Limits:**
- Only what remains is scaled to fill the page. Colors, other stroke widths, dashes, markers,
  clipping, masks, filters and the canvas's edges are otherwise ignored.
- Styles come from attributes, `style`, and a style sheet's rules for a plain class, id or element
  name. Other rules, such as `g > .fur` or those under `@media`, aren't followed. Nor are styles
  such as `translate` and animations, or values such as `var(--fur)`. If one is of a kind that could
  change what shows or where, the report says `Left out: style`, even if it matches nothing.
- No other file is ever read.
- A `text`, `image`, `foreignObject`, nested `svg` or used `symbol` is left out. Unless it's hidden,
  the report says so after the grade, as in `Left out: image, text`. Most drawing programs can turn
  text into paths.

The command exits with 2, saves nothing and says why, for:
- Broken XML, or a root that isn't `svg`.
- Bad path data, points, lengths or transforms in something that's drawn, or a `use` that leads back
  to itself, to nothing or to another file.
- No outline remaining.
- Over 100,000 elements, counting each use.

## What's proved
In every puzzle that's made:
- Each dot has one label. Numbers begin at `--start`, or else at the chosen step, and go up by that
  step. Letters go from A to Z and on with AA. There are no gaps or repeats.
- All of a label is closer to its own dot than to any other dot.
- No label overlaps another, or comes within 8 mm of the page's edge or 26 mm of its foot.
- No label's text touches the spot, the ring or the star of any dot. This rests on the dots being
  6 mm apart, which is checked on every run.
- There's a ring at the first dot and at each dot that follows a star, and the last dot is a star.
  The key joins each dot to the next, except from a star, so every dot is joined to another.
- The grade counts exactly the dots that are less than 10 mm from another, and the jumps of over
  60 mm. With the same number of dots, more of either never makes it easier.

And for the command:
- If a puzzle is made with `--start`, one is made without it too, and the two have the same dots,
  order, marks and printed lines. That a start is accepted when its labels fit is only tested.
- When the dots don't fit, the count that's offered is 0, or else a smaller one that's accepted with
  the same options. That puzzle may still get a warning.
- A count that a warning suggests is larger than yours, and gives a puzzle with no warning. One dot
  fewer is refused or gets a warning. Whether a key deserves the warning is only tested, and so is
  finding a count.
- No file or folder is changed until the puzzle has been made, and no page until a lock has been
  taken. That the lock keeps two runs from mixing their pages is only tested.
- The command reads the contents of at most one file, so never one that an SVG names.

These are only tested:
- Reading the drawing and the options, and writing the pages, the report and the messages.
- That a label's text fits the box that the proofs take for it, and is clear of the drawing's lines.
- That the finished puzzle looks like the drawing, with its stars where the drawing needs a lift.

The proofs don't say that the command ends, that it never crashes, or that it accepts any drawing.

## What's checked on every run
The puzzle has exactly the dots asked for, they're at least 6 mm apart, each stretch that the child
draws has two or more, and each label found a place. With `--start`, a label that finds none is a
refusal. The puzzle is searched for lost corners and bends, and mended where the rules above call
for it. Finding the corners, and that search, are only tested.

## What's only tested
The tests read the finished pages back, for the samples and for random scribbles, stars, smooth
curves, shaky hand-drawn shapes and pages of small shapes.
- The SVG shows these dots, labels and marks, and the text fits its box.
- No line of the drawing passes through any part of a label.
- Corners are kept, with as few as one dot for each corner of the longest line. The tests measure
  the corners for themselves, and look for each in the key.
- The drawing is only scaled and centered. Each part of it is printed or lies along a run, in order,
  and nothing else is printed.
- With half as many dots again as it takes to follow a drawing within 2 mm, the key is within 6 mm
  of all of it, and within 3 mm of a single smooth curve. With fewer, that's measured only on the
  samples, and on every line but the longest that has dots.
- A page of small, separate shapes takes any count from 8 to 49.
- A random polygon takes the largest counts that fit when they're spread evenly by hand, a square
  every count up to 96, and a triangle every count up to 58.
- Giving a line or a part of it again doesn't change the puzzle.
- A drawing with shared stretches has the pages of one that leaves them out by hand, and its key is
  no longer than the drawing with each counted once. That's on squared paper at any angle. Shared
  curves, crossings, circles that touch and fine hatching are tested on examples.
- The report and the grade are what the tests count again on the saved key.
- With `--start`, the report and both pages give the new first and last labels, and the grade is the
  same. The usual first number gives the very same pages. A start is refused for room only if its
  labels are longer, and each sample takes forty labels of three digits.
- Without `--start`, the count that's offered keeps the corners. On these drawings it's 0 only if
  they're all tiny details or have no room for labels, and about half as many again would be refused
  or lose a corner.
- The warning is there when the tests, measuring the saved key, find a corner lost or a part missed
  by over 6.1 mm, and not when they find every corner kept and every part within 5.4 mm. The exact
  limits are tested on examples. On these drawings a count is suggested whenever the most that fit
  would keep the shape.
- An SVG of random straight shapes on squared paper gives exactly the lines that a slow model finds
  visible, also in nested groups that are clipped, masked or filtered. Of a random pile of disks,
  what shows is drawn and nothing else, give or take about 0.2 mm at a fill's edge.
- Random straight lines with decimals give exactly their points, with any mix of absolute and
  relative commands, as rects, and moved, scaled or turned by quarters.
- A random straight shape is the paper just when a slow model finds the canvas under it.
- Random curves and arcs are followed within the tolerance, and a random curve between two fills is
  drawn once. The 0.1 mm on the page is measured on circles, at sizes from 1e-200 to 1e200.
- Each of a list of styles, given by each of a list of rules, gives what a browser shows or is
  reported. The usual ones apply by any plain rule, and harmless ones are never reported.
- The rest of SVG is tested on examples: its XML, shapes, transforms, styles, what's left out and
  each refusal.
- A long shadow of 2,000 copies, a pile of 2,000 see-through suns and dense spirographs each get an
  answer in time, with or without a start. They take 3 to 9 s on four cores, and the scripts allow
  30 to 60 s. slow/dense_kinds.sh tries other sizes.
- Neither a save that fails nor two runs at once leave a key beside another puzzle.
