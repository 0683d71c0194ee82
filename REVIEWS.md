# Reviews

## 2027-01-07, at f5f663b

### What I tried
- 654 real SVGs, mostly icons, and 500 random ones, against what Chromium shows. No visible outline
  was missing, and I found nothing covered that was drawn. Then about 50 hand-written odd styles.
- About 8,000 runs on those and on 1,500 random lists of points, with any count. My own reader
  checked the saved keys: those of the SVGs for the labels, labels on printed lines and a warning
  when 6 mm is missed, and those of the points for a warning when a corner is lost. None failed,
  and nothing panicked.
- The edges of `--start`, and the bear in clipped, masked and filtered groups.
- Thirty runs at once in one folder, links, a pipe, files cut short, and a key as the drawing.
- Twelve large drawings of the kinds that clip art has, and over a hundred spirographs.

### Bugs, worst first
**1. A dense spirograph takes minutes.** It's one line of 76 turns, in a file of 330 KB:

    awk 'BEGIN { for (i = 0; i < 24000; i++) { t = i / 50
      printf "%.2f,%.2f ", 500 + 300 * cos(t) + 170 * cos(3.013 * t),
        500 + 300 * sin(t) - 170 * sin(3.013 * t) } }' > spiro.txt
    tmp/main spiro.txt out

It should answer in seconds, as it does for a million-point flower. It printed nothing for 158 s,
and for 206 s on a second run, and then said "could place only 16 of 40 dots legibly. Try --dots
16." That count took another 30 s. With 25000 for 24000, the refusal takes 5 s, but 151 s with
`--start 101`. It's rare: 120 spirographs of a toy's wheels took about 3 s at most.

Bugs 2 to 4 need unusual SVG. Each input goes at the dots in this file:

    <svg xmlns="http://www.w3.org/2000/svg" viewBox="0 0 100 100">
      <path d="M10 90L50 10L90 90z" fill="none" stroke="black"/>
      …
    </svg>

**2. A shape goes missing, with no word, if its gradient's address is percent-encoded.**

    <linearGradient id="été"><stop/></linearGradient>
    <circle cx="50" cy="60" r="15" fill="url(#%C3%A9t%C3%A9)"/>

Chromium shows the disk, so it has to be drawn (NOTES.md, rule 10), as it is with `url(#été)`. The
program gave the triangle's pages alone, with no warning and no "Left out". So it does for
`id="g.1"` with `style="fill:url(#g\.1)"`.

**3. Some rules for a plain class or id are ignored,** though README.md says that they apply. One
kind comes after `<!--` in the style sheet, and the other has an escape in its name.

    <style><![CDATA[<!-- .a { stroke: black } -->]]></style>
    <circle class="a" cx="50" cy="60" r="15" fill="none"/>

Chromium shows the circle, and the program left it out with no word. So it does for `.a\.b` with
`class="a.b"`. The other way round, it drew a disk with `id="1a"` that Chromium hides for
`#\31 a { display: none }`. Both break rule 10.

**4. A shape whose gradient is wholly transparent is drawn.**

    <linearGradient id="g"><stop stop-opacity="0"/></linearGradient>
    <circle cx="50" cy="60" r="15" fill="url(#g)"/>

Chromium shows no disk, and NOTES.md says that a fill that's wholly transparent is none. The program
gave the same pages as for a black disk.

### For the owner to decide
README.md or NOTES.md allows each of these, but it could hurt a user.
- **`--start` is often refused at forty dots.** Of 648 real icons, none that fit without it were
  refused from 41, but 192 were from 101, and 493 from 1000. The count that's offered can be tiny:
  a spiral of eight turns is offered 9 from 101, and that puzzle is warned of. A few drawings are
  offered 0, with "The drawing's lines are too small or too close together. All 40 fit without
  --start." This bears on the open question in NOTES.md.
- **An offer of 0 can hide counts that work.** One random drawing was offered 0 at
  `--dots 5 -c fives --start 101`, and took every count from 20 to 60. Five overlapping gears were
  offered 0 at forty dots in fives, and took 19 with a warning.
- **What lies off the canvas is drawn, and shrinks the rest.** On a canvas of 100 by 100, a disk of
  radius 40 and a stray one at x = 2000 are refused as "too small or too close together". One real
  icon was refused like that, and nothing points to the stray shapes.
- **A clip doesn't shape the outline.** A square that's clipped to a disk gives a puzzle of a
  square, and the report says nothing.
- **A stroke of width 0 counts as a stroke.** So a white background with `stroke="black"
  stroke-width="0"` isn't the paper. Its unseen frame took 12 of the 40 dots.
- **Other style rules are dropped with no word.** A circle that gets its stroke from
  `* { stroke: black }` or `.g circle { … }` goes missing. "Left out" could name style rules, and
  clips and markers too.
- **A few transforms that a browser accepts are refused as bad,** such as `rotateZ(10deg)`,
  `translateZ(0)` and `initial` in a style.

## 2027-01-07, at 839a648

The code is the same as above, so those four bugs stand. I looked elsewhere.

### What I tried
- 6,000 stars, combs, roses, thin bands and drawings on squared paper, at 2 to 130 dots. None
  panicked or took over 10 s. I followed each offer, and measured the saved keys against the files.
  No warning was missed, and no offer lost a sharp corner.
- 600 jigsaws, whose pieces each split and round a shared curve in their own way. In the 589 that I
  could measure, none was missing, and lines were doubled only where two different curves touch.
- 96 mazes, fractals, tilings and other patterns, with seven sets of options, in 15 s at most.
- About 40 piles of 2,000 shapes, 2,000 drawings as both relative paths and points, and about 170
  odd colors, transforms and styles against Chromium.
- Odd text in lists of points, printing from Chromium, and pages that are links. A link out of the
  folder is refused. If puzzle.svg is a link to key.svg, both end up as the key.

### Bugs, worst first
**1. Some clip art of 2,000 shapes takes over a minute.** This is a scalloped badge with a long
shadow, in a file of 72 KB:

    awk 'BEGIN { printf "<svg fill=\"tan\" stroke=\"black\"><defs><path id=\"a\" d=\"M350 0"
      for (i = 1; i <= 40; i++) { t = i * 3.14159265 / 20; u = t - 3.14159265 / 40
        printf "Q%.2f %.2f %.2f %.2f", 400 * cos(u), 400 * sin(u), 350 * cos(t), 350 * sin(t) }
      print "z\"/></defs>"
      for (i = 0; i < 2000; i++) print "<use href=\"#a\" x=\"" i / 20 "\" y=\"" i / 20 "\"/>"
      print "</svg>" }' > shadow.svg
    tmp/main shadow.svg out

The SVG ticket (b4cf200) says that 2,000 overlapping shapes "should take a few seconds at most". The
puzzle took 77 s, twice, where the sliding disks of test/clip_art.sh took 2 s. The same shadow in
1,000 steps took 28 s, and in 500 took 6 s. These see-through suns took 34 to 37 s to be refused:

    awk 'BEGIN { print "<svg fill=\"gold\" fill-opacity=\".7\">"
      for (i = 0; i < 2000; i++) { printf "<polygon points=\""
        for (k = 0; k < 24; k++) {
          t = i + k * 3.14159265 / 12; r = (200 + i * 31 % 200) * (k % 2 ? .6 : 1)
          printf "%.1f,%.1f ", i * 7919 % 1009 + r * cos(t), i * i % 997 + r * sin(t) }
        print "\"/>" }
      print "</svg>" }' > suns.svg

**2. Paths with relative decimals can give other pages than their points, and a needless lift.**
The first path here ends at 55,66.7, where the second begins:

    <svg fill="none" stroke="black">
      <path d="m0,60.1 71,-33.2 -16,39.8"/>
      <path d="m55,66.7 45,9.8 -40.9,-43.2"/>
    </svg>

NOTES.md says that lines that meet end to end are joined, and rule 11 asks for the pages of this:

    0,60.1 71,26.9 55,66.7
    55,66.7 100,76.5 59.1,33.3

The points give "Pencil lifts: 0", as do the same paths with absolute numbers. The SVG above gave
"Pencil lifts: 1" and other dots. Of 2,000 such pairs of paths, 15 gave other pages, and 3 of those
another number of lifts. Drawing programs often write paths this way.

Bugs 3 and 4 need unusual SVG. Each input goes at the dots in this file:

    <svg xmlns="http://www.w3.org/2000/svg" viewBox="0 0 100 100">
      <path d="M0 0H100V100H0z" fill="none" stroke="black"/>
      …
    </svg>

**3. Some transforms put a shape in the wrong place, with no word.** The SVG ticket says that they
work as in a browser, and README.md that a bad one is refused. Each of these exits with 0.

    <rect x="30" y="40" width="30" height="10" style="translate: 20px 20px"/>

Chromium has its top left corner at 50,60, and the program left it at 30,40. The styles `rotate` and
`scale` are ignored too.

    <g transform="rotate(180)" style="transform-box: fill-box; transform-origin: center">
      <rect x="30" y="40" width="10" height="10"/>
      <rect x="30" y="40" width="40" height="40" fill="none"/>
    </g>

Chromium has the small square at 60,70, and the program at 30,40. Text in such a group misplaces its
shapes in the same way.

    <rect x="30" y="40" width="30" height="10" style="transform: rotate(90 50 50)"/>

That's a bad transform in a style, so Chromium leaves the bar level. The program neither did that
nor refused it, but stood it on end. It obeys the bad attribute `transform="rotate(20deg)"` too.

**4. More styles lose a shape, or show a hidden one,** against rule 10. Chromium shows each of these
circles, and the program left it out with no word:

    <style media="only screen">.a { stroke: black }</style>
    <circle class="a" cx="50" cy="60" r="15" fill="none"/>

    <circle cx="50" cy="60" r="15" fill="none" stroke="ButtonText"/>

It also loses the stroke of `.a { &amp;:hover { stroke: red } stroke: black }`. The other way round,
it drew a disk that Chromium hides for `style="--show: none; display: var(--show)"`.

### For the owner to decide
No rule forbids these, but each could hurt a user.
- **The pencil often runs right through another dot, or its star.** In the sample house at forty
  dots, eight pencil lines do. The line under the roof reads 5, 15, 6, 7, 8, 9, 25, 10, and 25 is a
  star, which the page says means "Lift your pencil here". The cat and the bear have this too.
- **A white background that isn't exactly the paper gets dots.** Around a circle, a white
  `<path d="M0 0h100v100H0z"/>` took 12 of the 40 dots for an unseen frame. So did a white `rect` of
  100% by 100% when the `viewBox` began at -0.5,-0.5.
- **A fill that looks solid may cover nothing.** With `fill-opacity="0.996"`, or a fill of
  `light-dark(tan, black)`, the ear in README.md's example is drawn right through the head.
- **A fill with no area can be drawn.** With no stroke, `M20 20L60 20L60 60L60 20z` shows nothing in
  Chromium, and is drawn. So is the unseen spike of `M20 20H40V40H80H20z`.
- **Chromium shrinks the pages when it prints them.** With its defaults on US Letter, the cat came
  out at 94%, with a blank second sheet. The shark's sideways page came out at 70%, so its labels
  were about 8 points. README.md says "ready to print", and names no settings.
