# Reviews

## 2027-01-07, at f5f663b

### What I tried
- 654 real SVGs, mostly icons, and 500 random ones, against what Chromium shows. No visible outline
  was missing, and I found nothing covered that was drawn. Then about 50 hand-written odd styles.
- About 8,000 runs on those and on 1,500 random lists of points, with any count. My own reader
  checked the saved keys: those of the SVGs for the labels, labels on printed lines and a warning
  when 6 mm is missed, and those of the points for a warning when a corner is lost. None failed,
  and nothing panicked.
- The edges of `--start`, and the bear in clipped, masked and filtered groups.
- Thirty runs at once in one folder, links, a pipe, files cut short, and a key as the drawing.
- Twelve large drawings of the kinds that clip art has, and over a hundred spirographs.

### Bugs, worst first
**1. A dense spirograph takes minutes.** It's one line of 76 turns, in a file of 330 KB:

    awk 'BEGIN { for (i = 0; i < 24000; i++) { t = i / 50
      printf "%.2f,%.2f ", 500 + 300 * cos(t) + 170 * cos(3.013 * t),
        500 + 300 * sin(t) - 170 * sin(3.013 * t) } }' > spiro.txt
    tmp/main spiro.txt out

It should answer in seconds, as it does for a million-point flower. It printed nothing for 158 s,
and for 206 s on a second run, and then said "could place only 16 of 40 dots legibly. Try --dots
16." That count took another 30 s. With 25000 for 24000, the refusal takes 5 s, but 151 s with
`--start 101`. It's rare: 120 spirographs of a toy's wheels took about 3 s at most.

Bugs 2 to 4 need unusual SVG. Each input goes at the dots in this file:

    <svg xmlns="http://www.w3.org/2000/svg" viewBox="0 0 100 100">
      <path d="M10 90L50 10L90 90z" fill="none" stroke="black"/>
      …
    </svg>

**2. A shape goes missing, with no word, if its gradient's address is percent-encoded.**

    <linearGradient id="été"><stop/></linearGradient>
    <circle cx="50" cy="60" r="15" fill="url(#%C3%A9t%C3%A9)"/>

Chromium shows the disk, so it has to be drawn (NOTES.md, rule 10), as it is with `url(#été)`. The
program gave the triangle's pages alone, with no warning and no "Left out". So it does for
`id="g.1"` with `style="fill:url(#g\.1)"`.

**3. Some rules for a plain class or id are ignored,** though README.md says that they apply. One
kind comes after `<!--` in the style sheet, and the other has an escape in its name.

    <style><![CDATA[<!-- .a { stroke: black } -->]]></style>
    <circle class="a" cx="50" cy="60" r="15" fill="none"/>

Chromium shows the circle, and the program left it out with no word. So it does for `.a\.b` with
`class="a.b"`. The other way round, it drew a disk with `id="1a"` that Chromium hides for
`#\31 a { display: none }`. Both break rule 10.

**4. A shape whose gradient is wholly transparent is drawn.**

    <linearGradient id="g"><stop stop-opacity="0"/></linearGradient>
    <circle cx="50" cy="60" r="15" fill="url(#g)"/>

Chromium shows no disk, and NOTES.md says that a fill that's wholly transparent is none. The program
gave the same pages as for a black disk.

### For the owner to decide
README.md or NOTES.md allows each of these, but it could hurt a user.
- **`--start` is often refused at forty dots.** Of 648 real icons, none that fit without it were
  refused from 41, but 192 were from 101, and 493 from 1000. The count that's offered can be tiny:
  a spiral of eight turns is offered 9 from 101, and that puzzle is warned of. A few drawings are
  offered 0, with "The drawing's lines are too small or too close together. All 40 fit without
  --start." This bears on the open question in NOTES.md.
- **An offer of 0 can hide counts that work.** One random drawing was offered 0 at
  `--dots 5 -c fives --start 101`, and took every count from 20 to 60. Five overlapping gears were
  offered 0 at forty dots in fives, and took 19 with a warning.
- **What lies off the canvas is drawn, and shrinks the rest.** On a canvas of 100 by 100, a disk of
  radius 40 and a stray one at x = 2000 are refused as "too small or too close together". One real
  icon was refused like that, and nothing points to the stray shapes.
- **A clip doesn't shape the outline.** A square that's clipped to a disk gives a puzzle of a
  square, and the report says nothing.
- **A stroke of width 0 counts as a stroke.** So a white background with `stroke="black"
  stroke-width="0"` isn't the paper. Its unseen frame took 12 of the 40 dots.
- **Other style rules are dropped with no word.** A circle that gets its stroke from
  `* { stroke: black }` or `.g circle { … }` goes missing. "Left out" could name style rules, and
  clips and markers too.
- **A few transforms that a browser accepts are refused as bad,** such as `rotateZ(10deg)`,
  `translateZ(0)` and `initial` in a style.
