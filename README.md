# Dot to Dot Pages

This command turns a line drawing into a dot-to-dot puzzle for a child. You choose how many dots
there are, and whether the child counts by ones, twos, fives or letters. It puts the dots where the
drawing bends most, prints the details that are too small to draw, and places each label where it
can't be misread. You get a puzzle page, a key that shows the finished picture, and a grade.

## Make a puzzle
Build the program once in this folder. Then give it a drawing, and a folder to save the pages in:

    stet build
    tmp/main examples/cat.txt tmp/cat

That saves `puzzle.svg` and `key.svg` in tmp/cat, and reports how hard the puzzle is:

    Dots: 40, from 1 to 40
    Pencil lifts: 2
    Crowded dots: 6 (less than 10 mm from another)
    Long jumps: 5 (over 60 mm)
    Grade: medium

The child puts the pencil down at a ringed dot, and lifts it at a star. The page says so too.

## Print it at full size
The page is 210 by 279 mm, so it fits on both A4 and US Letter, and it has its own margins. Open
`puzzle.svg` in a browser, and choose these settings when you print:
- Set the margins to "None".
- Set the scale to 100%.
- Set the layout to "Landscape" if the page is sideways, as it is for a wide drawing.

Otherwise the labels come out smaller. On US Letter, Chromium's defaults shrink an upright page to
94% and add a blank second sheet, and they shrink a sideways page to 70%.

## Choose the dots and the counting
- `--dots N` sets the number of dots. There are 40 unless you choose, or 26 with letters.
- `--count-by` is `ones`, `twos`, `fives` or `letters`. Letters go on from Z with AA, AB and so on.
- `--start N` makes N the first label, and the rest go on from it by the chosen step. N is a whole
  number from 0 to 1000, and can't be used with letters. Only the labels change.

Here are some examples:

    tmp/main examples/house.txt tmp/house --dots 20
    tmp/main examples/house.txt tmp/house --count-by letters
    tmp/main examples/cat.txt tmp/cat --start 41                   # 41 to 80
    tmp/main examples/cat.txt tmp/cat --start 1 --count-by twos    # 1, 3, 5 and so on to 79

## If there are too many dots, or too few
If the dots can't all fit legibly, nothing is saved, and you're offered a count that works:

    tmp/main examples/shark.txt tmp/shark --dots 200
    dot-to-dot: could place only 68 of 200 dots legibly. Try --dots 68.

The same happens if the longer labels from `--start` have no legible place beside the usual dots:

    tmp/main examples/cat.txt tmp/cat --start 1000
    dot-to-dot: could place only 30 of 40 dots legibly. Try --dots 30. All 40 fit without --start.

With few dots, the drawing's longest line is simplified. If the key misses a corner by over 3 mm, or
any other part of the drawing by over 6 mm, the pages are still saved, but the report ends with a
warning like this one:

    Warning: some of the drawing's shape is lost. Try --dots 48.

That count gives no warning, and one fewer wouldn't do. If no such count is found, the warning says
"Look at the key."

The command exits with 1 if the dots don't fit, and 2 for a bad drawing or option. In both cases it
saves nothing. It exits with 3 if it can't save.

## Use your own drawing
A drawing is an SVG file, or a text file with lists of points. Any units will do, since the drawing
is scaled to fill the page. Shapes may share a side, a part of one or a curve, and the child draws
it once.

### Lists of points
Each line of the file is one line of the drawing, written as `x,y` points with spaces between them.
The value of y grows downward. To close a shape, repeat its first point. A `#` starts a comment.

    2,0 4,2 2,6 0,2 2,0   # a kite
    2,6 3,7 2,8           # its tail

### SVG files
A file that begins with `<` is SVG, whatever its name. It gives the pages that its outlines would
give as points. Here the head hides part of the ear, and the paper isn't drawn:

    <svg xmlns="http://www.w3.org/2000/svg" viewBox="0 0 100 100">
      <rect width="100%" height="100%" fill="white"/>
      <g fill="tan" stroke="black">
        <circle cx="25" cy="25" r="15"/>
        <ellipse cx="50" cy="55" rx="40" ry="35"/>
      </g>
    </svg>

For a larger one, try `tmp/main examples/bear.svg tmp/bear`.

The program draws `path`, `line`, `polyline`, `polygon`, `rect`, `circle` and `ellipse`, with
groups, transforms and `use`. Lengths may have units or be percentages. Each shape or subpath is one
line, and an open one with a fill and no stroke is closed. Curves are followed within 0.1 mm on the
page.

These parts aren't drawn, and only what remains is scaled to fill the page:
- It skips what a browser wouldn't show: unused definitions, an editor's own data, and shapes that
  are hidden by `display`, `visibility` or zero opacity, or have neither fill nor stroke. A stroke
  of width 0 is no stroke.
- It skips the paper, which is any shape with no stroke whose fill covers the canvas. The canvas is
  the `viewBox`, or without one the width and height. The paper may fall short at the left and right
  by 1% of the width, and at the top and bottom by 1% of the height.
- It skips whatever a later shape's fill covers. Only a plain, opaque color covers, and not if the
  shape has its own clip, mask or filter. In a group that's see-through, clipped, masked or
  filtered, it covers only that group's shapes. A line along the fill's edge is shared.

An SVG is refused, with the reason and an exit code of 2, in these cases:
- Its XML is broken, or its root isn't `svg`.
- Something that's drawn has bad path data, points, lengths or transforms.
- A `use` leads back to itself, to nothing or to another file.
- No outline remains.
- It has over 100,000 elements, counting each use.

## Limits
These limits apply to any drawing:
- The pencil may pass through another line's dot or star.
- A larger count may fit where a smaller one is refused, even if the count that's offered is 0.
- With a cramped drawing and `--start`, the count that's offered may be too few to keep the shape,
  and then you're warned.

These apply to an SVG:
- A `text`, `image`, `foreignObject`, nested `svg` or used `symbol` is left out. Unless it's hidden,
  the report says so after the grade, as in `Left out: image, text`. Most drawing programs can turn
  text into paths.
- Styles come from attributes, `style`, and a style sheet's rules for a plain class, id or element
  name. Other rules, such as `g > .fur` or those under `@media`, aren't followed. Nor are styles
  such as `translate` and animations, or values such as `var(--fur)`. If one is of a kind that could
  change what shows or where, the report says `Left out: style`, even if it matches nothing.
- Colors, stroke widths, dashes, markers, clipping, masks, filters and the canvas's edges are
  ignored, except as said above. No other file is ever read.
- A stray shape far off the canvas shrinks the rest, and may get it refused as too small.
- A shape with a wholly transparent gradient is drawn, and so is a fill that doubles back and has no
  area.
- A fill that's nearly opaque covers nothing.

## What is proved, and what is only tested
A proof shows that a rule holds for every input. A test tries it on examples and on random drawings.

These things are proved of every puzzle that's made:
- Each dot has one label. Numbers begin at `--start`, or else at the chosen step, and go up by that
  step. Letters go from A to Z and on with AA. There are no gaps or repeats.
- All of a label is closer to its own dot than to any other dot.
- No label overlaps another, or comes within 8 mm of the page's edge or 26 mm of its foot.
- No label's text touches the spot, the ring or the star of any dot. This rests on the dots being
  6 mm apart, which is checked on every run.
- There's a ring at the first dot and at each dot that follows a star, and the last dot is a star.
  The key joins each dot to the next, except from a star, so every dot is joined to another.
- The grade counts exactly the dots that are less than 10 mm from another, and the jumps of over
  60 mm. With the same number of dots, more of either never makes it easier.

These things are proved of the command:
- If a puzzle is made with `--start`, one is made without it too, and the two have the same dots,
  order, marks and printed lines.
- When the dots don't fit, the count that's offered is 0, or else a smaller one that's accepted with
  the same options. That puzzle may still get a warning.
- A count that a warning suggests is larger than yours, and gives a puzzle with no warning. One dot
  fewer is refused or gets a warning.
- No file or folder is changed until the puzzle has been made, and no page until a lock has been
  taken.
- The command reads the contents of at most one file, so never one that an SVG names.

The proofs don't say that the command ends, that it never crashes, or that it accepts any drawing.

The program also checks on every run that the puzzle has exactly the dots that you asked for, that
they're at least 6 mm apart, that each stretch the child draws has two or more, and that each label
found a place.

Everything else is only tested, and that includes these things:
- The drawing and the options are read correctly, including which parts of an SVG show.
- The pages, the report and the messages are written correctly.
- The finished puzzle looks like the drawing and keeps its corners. It has its stars where the
  drawing needs a lift, and no stretch is drawn twice.
- A label's text fits the box that the proofs take for it, and is clear of the drawing's lines.
- A count of dots is accepted when there's room for it, and so is a start.
- A key gets the warning just when it deserves it, and a better count is usually found.
- Neither a save that fails nor two runs at once leave a key beside another puzzle.
- Very large or tangled drawings get an answer in seconds.

## For programmers
NOTES.md has the finer rules, such as what counts as a corner and when a line is printed. To check
a change, run `stet prove --thorough` and then `stet test --thorough --scripts`. The script
slow/dense_kinds.sh is run by hand.

A drawing goes through these modules in src/:
1. `drawing` reads lists of points, and `art/artwork` reads an SVG.
2. `page` scales the lines, and `sharing` leaves out what's there twice.
3. `maker` makes the puzzle. For that, `job` tries a count of dots, `layout` shares them among the
   lines, and `printing` decides what's printed. `counts` searches for another count to offer.
4. `puzzle` labels the dots, `grade` grades them, and `svg` writes the pages.

Most modules have their tests beside them. The tests in src/command run the whole command, and those
in src/sheet read the finished pages back.
