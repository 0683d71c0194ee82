# Notes

## Open questions
None.

## Rules that must always hold
1. My child never meets a missing or a repeated label: they follow the sequence that I chose, from my number if I gave one, and the report and both pages agree on them.
2. No label can be taken for another dot's: all of it is closer to its own dot than to any other.
3. No label is hidden by a dot, another label or a printed line, or falls off the page.
4. Wherever the pencil has to be lifted, the page says so.
5. I get exactly as many dots as I asked for, each joined to another, or I'm told a number that does fit.
6. The finished puzzle looks like my drawing, and what gets no dots is printed. With enough dots for the longest line's corners, no corner is lost: each is within 3 mm of a line of the key, drawn or printed.
7. My child never draws a stretch of my drawing twice, or draws one that's already printed, and no part of my drawing goes missing for being shared. The pencil's shortcuts aren't stretches of my drawing.
8. I'm warned exactly when the key loses a corner or misses my drawing by over 6 mm, and a count that the warning suggests gives a puzzle with no warning.
9. Every outline that shows in my SVG is in the drawing, in its place, unless it's the paper or the report says that something was left out. Nothing hidden or covered is drawn.
10. An SVG of straight lines gives the same pages as its visible lines given as points, however its paths are written.
11. No file but my drawing is ever read.
12. `--start` changes only a puzzle's labels, so the usual first number changes nothing. If the labels don't fit, it's refused, and the dots never move.

## Other rules

### The page and the files
- The page is turned sideways if that makes the drawing larger. The sizes below are on the page.
- A line of the drawing's file ends with LF, CR LF or CR.
- The same drawing and options always give the same pages.
- A run replaces the folder's puzzle.svg and key.svg, unless one of them is the drawing. If a save fails, the key may be missing, but it's never another puzzle's. Runs that save in the same folder take turns.
- The grade adds the crowded dots to twice the long jumps. Under a quarter of the number of dots is easy, under half is medium, and the rest is hard.

### Shared lines
- Lines that meet end to end are joined, and a line that's given twice is drawn once. So a line is dropped if other lines already have each of its points and sides, whatever their direction or start. That comes first, so it's dropped even if it's longer than they are.
- Sides are shared where they're within 0.2 mm of each other. The longer line keeps the stretch, or the earlier if their lengths are within 0.2 mm, and a line that goes back over itself keeps its first pass. That goes by the file's lines, before any is cut or joined. The other line is cut at its own point if it has one within 0.2 mm, and its pieces take its place in the file.
- Lines that only cross or touch, like a wheel and the ground, stay as they are. They do so if they're together for less than 1 mm, or aren't together for most of the way that they're within 0.2 mm. They aren't together while they close in or draw apart by over 1 in 100, with a gap of over 0.05 mm.

### Corners and what's printed
- A corner is any point of the drawing where it turns by 25 degrees or more, measured over 3 mm on each side, unless it's a wobble. A wobble stands less than 1 mm out over those 3 mm, and turns by less than 25 degrees over 6 mm.
- There are too few dots for the longest line if it has more corners than there are dots, and then its smallest bends are lost. Its ends don't count, nor do the corners of a fine stretch that's printed anyway, and corners that are less than 6 mm apart count once. A line that can have no dots at all isn't taken for the longest.
- A detail is always printed. That's a line that fits in a 15 mm square, or a fine stretch of four or more sharp corners, each within 8 mm of the last.
- Longer lines get dots first, and a smaller line gets them on all of it or on none, so a page of 48 small stars takes only 3 dots. It's printed whole if it would lose a corner or the pencil would cut off a bend of it by over 6 mm, and then the dots are shared again without it. So is any line but the first if too few dots are left to follow it within 3 mm, unless the others are full. Then it gets dots too, and the least useful dots of any line make way for them.
- Parts of a line with dots are printed too, which can leave room for fewer dots. No dot has two labels, so the shortest span of a closed shape is printed, as is a line's end that has no room for its dot. So is a bend of over 3 mm with no room for its dot, if that leaves every dot something to join. On the longest line a dot goes elsewhere instead, so as to print a span that would lose a corner, or such a bend of over 6 mm, unless those bends are all that the child would draw of it.

### Dots and labels
- If the dots don't fit as they're usually placed, each line of straight sides gets one on every corner, and the rest are spread evenly along those sides. Curved lines, and those with a corner that has no room, first take all that they can in the usual way. That isn't tried with too few dots for the longest line's corners. So an outline of straight sides takes any count that fits like that, and a square takes up to 96.
- The count starts on the run with the most dots, and after a lift goes on at the nearest end of another. The last dot is a star too, but the report doesn't count it as a lift.
- Labels are 12 points, and every dot keeps room for the puzzle's longest label, so a drawing may take 99 dots and not 100. That's the longest without `--start`, so a start with shorter labels makes room for no more dots.
- A label from `--start` that's too long for the usual places beside its dot may stand anywhere up to 6 mm from it. If it has no legible place there either, the dots don't fit.
- A label is never on a line of the drawing. A pencil line that cuts a curve may cross one, but only if the label has no other place.

### Other counts
- The count that's offered loses no corner, unless the count that I asked for was too few already, or the labels from `--start` fit no count that keeps the corners. It's 0 if none was found, which very rarely happens though a count that loses corners is accepted.
- The longest line may have more corners than room for dots. Then a count that can keep them all by printing, where one more dot can't, does so although it's too few. That's the kind of count that's offered.
- The count that a warning suggests isn't always the smallest that would do. Finding it shouldn't take longer than a refusal, so not every count is tried, and "Look at the key" doesn't mean that none would do.

### Reading an SVG
- An SVG is in UTF-8, or in UTF-16 with a byte order mark. If it declares another encoding, it's read as Latin-1. It needn't declare its namespaces.
- A DOCTYPE's own entities are expanded, and those in other files are empty. Entities that nest over 40 deep, or add over 10 MB and 100 times the file's size, are broken XML.
- The 100,000 elements are all those in the file, and for each `use` that's followed, its target and all inside that again.
- A broken `use` isn't refused if it's hidden, or in a definition that nothing uses.
- An SVG's relative numbers, sizes and transforms are worked out in decimal, so its straight sides and the ends of its open curves are exactly the points that I'd write, if those have 15 digits or fewer. So does a crossing of two sides, if it and their ends have six decimals or fewer.
- A negative size or radius is a bad length, and an odd count of numbers is bad points. A bad `viewBox` or canvas size is ignored as in a browser. So is any other bad style, but it's reported if it's of a kind that matters.
- A `switch` shows the first child that an English-speaking browser would. An `em` is the font size, which starts at 16, and an `ex` is half that. With no `viewBox` and no size, percentages are of 300 by 150, and only a `rect` that's sized in them can be the paper.

### An SVG's styles
- The styles that matter are those for display, visibility, opacity, paint and `color`, stroke width and caps, fill rule, clips, masks, filters, blending, transforms, a shape's measures and animation. Font sizes matter only if a length is in font units. Dashes, markers and a gradient's stops never do.
- `style` is also reported for a style sheet in another file or for other media, for an element that animates a style that matters, and for a transform from the own box of a `use`, or of a group that holds something turned or not drawn.
- A transform that a browser ignores for its form, such as `rotate(20deg)` in an attribute or `rotate(20)` in a style, is ignored and reported. So is a transform or a length that has to be worked out, as with `var` or `calc`, and a style's transform in three dimensions. They aren't refused.
- A fill or a stroke whose color is wholly transparent, or that names a missing gradient and no other color, is none. A color such as `var(--fur)` shows, and doesn't cover. A fill whose points are all in a row shows nothing, and neither does a stroke of no length, unless its caps are round or square.

### Covering
- The paper covers what came before it. A fill with a blend mode isn't plain, and a shape in a blended group covers only that group's earlier shapes. A `use` and the root are groups too.
- A line is along a fill's edge where it would be shared with that edge. A fill that only grazes a line, by under 0.05 mm or for no more than 0.2 mm, doesn't cut it, and a piece that shows as little as that is dropped. A fill that's within 0.05 mm of a later one, point for point, covers no more than that one. A closed line's pieces go from its start, so the start may lie between two of them.
