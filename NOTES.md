# Notes

## Open questions
- SPEC.md doesn't say what follows Z. Letters go on with AA, AB and so on, and a puzzle in letters has 26 dots unless more are asked for.
- "A child who can count to forty" is taken to mean forty dots, so counting by twos ends at 80.
- The "grade" is taken to be how hard the puzzle is for the child: easy, medium or hard.
- When the dots can't fit, nothing is saved. The command names a number that does fit, and leaves the choice to the parent.

## Rules that must always hold
1. My child never meets a missing or a repeated label: they follow the sequence that I chose.
2. No label can be taken for another dot's: all of it is closer to its own dot than to any other.
3. No label is hidden by a dot, another label or a printed line, or falls off the page.
4. Wherever the pencil has to be lifted, the page says so.
5. I get exactly as many dots as I asked for, or I'm told a number that does fit.
6. The finished puzzle looks like my drawing: it keeps its corners, and what gets no dots is printed.
