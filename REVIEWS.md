# Reviews

## 2027-01-09, at 8f782e2
I called the built package from a program of my own, and judged its answers with separate code.
- 4.4 million sloped drawings in odd styles, and 17 million two-measurement ones, looking for a panic. That found bug 1.
- 360,000 sets of 3 to 12 spans on one side, with and without asked tiers, for who gets the room. That found bug 2.
- 51,000 worktops, gables, notches and stars, turned and mirrored, for facing, the order of tiers, clearance from the outline, `bounds`, and asking having no say in side, edge or facing. Nothing broke a rule.
- 40,000 mixed drawings with many ties, for the choice of side, `bounds` and dimension lines that cross. Nothing broke a rule.
- Eight costly shapes with 1,000 to 4,000 measurements. Time grew with the square, to 2.5 s at most. Memory can too: two tight, parallel sloping chains took 100 MB for 2,000 and 370 MB for 4,000.
- README.md's example, in a new project, prints what it says.

Unless one is given, the style below is the ticket's (arrow length 15, arrow half width 5, text gap 5, object gap 20, tier gap 10, point gap 5, overshoot 10), and every text is 30 by 20.

### Bug 1: `arrange` panics on two measurements along a slope
- **Input.** The outline is (0,0), (330,380), (0,380). The style has arrow length 5, arrow half width 1, text gap 2, object gap 8, tier gap 1, point gap 2 and overshoot 3. Both measurements are `:along_slope`:
  - (0,0) to (292,337), with a text of 20 by 12
  - (147,170) to (330,380), with a text of 22 by 12, asking for tier 1
- **Right answer.** A layout with the first in tier 0 and the second in tier 1, as there is if the tier gap or the half width is 2. The request is valid, and rule 1 of NOTES.md says that every measurement is drawn, or the call fails and names one.
- **What it did.** It panicked with "the padding leaves room for all rounding", which stops the caller's program, with no drawing and no `Problem`.

It's rare: 3 of 3.2 million drawings like this one. The other two have the same style and placements, apart from the second's text gap of 5:
- On (0,0), (270,290), (0,290): (0,0) to (198,213), and (101,109) to (270,290) asking for tier 1. Both texts are 20 by 8.
- On (0,0), (330,380), (0,380): (0,0) to (226,261) with 20 by 12, and (114,132) to (330,380) with 18 by 12, asking for tier 1.

Nine of the drawings in odd styles panicked too, some with nothing asking for a tier. Each panic that I looked at had a tier gap of 1 and a half width of 1. The default style has those for text up to 2 high, though 7 million such drawings didn't panic.

### Bug 2: a longer span takes the nearer tier from a shorter one
- **Input.** The outline is (0,0), (600,0), (600,400), (0,400). Along y = 400, with no placement and nothing asking, measure 0 to 200, 100 to 400, 0 to 500, 500 to 600 and 200 to 600.
- **Right answer.** 0 to 200 in tier 0 at y = 430, and 100 to 400 in tier 1 at y = 475, as they are without the last measurement. NOTES.md says that where two want the same room, the chain whose longest span is shorter goes first, as far as nesting allows. Neither of these is chained in the answer, and neither contains another span.
- **What it did.** 100 to 400 is in tier 0, and 0 to 200 in tier 1.

The drawing is still legible. It happens with asked tiers too, and in about 1% of random sets of 8 spans and 4% of sets of 12. The last ticket wanted drawings that don't ask to stay exactly as they were, so the owner may prefer to change the rule.

### For the owner to decide
These follow NOTES.md, so they aren't bugs, but each could mislead the workshop.
1. **Asking for tier 1 can put a size in the nearest row.** This is NOTES.md's open question, and the ticket's own example. On bug 2's outline, take panes 0 to 200, 200 to 400 and 400 to 600, and a handle 200 to 300 that asks for tier 1. The handle is at y = 430, and all the panes move out to tier 2 at y = 475. Without the handle, the panes are the nearest row.
2. **Short measurements on one rake can get different edges, and then asking doesn't part their rows.** On the window (0,0), (200,0), (600,300), (600,700), (0,700), take (200,0) to (250,38), and (550,263) to (600,300) asking for tier 1. All four points are within half a unit of the rake. They're reported in tiers 0 and 1 of two edges, and both stand 30 from the rake, in what looks like one row.
3. **An undercut wall still faces through the object,** as the worktop's diagonals used to. On (0,0), (500,0), (400,200), (800,200), (700,0), (1200,0), (1200,700), (0,700), the wall (500,0) to (400,200) has ends at (73,-213) and (-27,-13), beyond the corner (0,0). One extension line starts inside either way, so the new test is a tie.
4. **A sloping wall at a square inside corner stands far away, though there's room beside it.** On (0,100), (100,0), (400,300), (700,0), (800,100), (400,500), the wall (100,0) to (400,300) has ends at (421,-321) and (721,-21), about 450 away. Its extension line runs along the other wall, which counts as inside.

## 2027-01-09, at e017228
This second review looked where the first didn't, and its bugs and questions are numbered on from there. The code is the same, and bug 1 still panics. I called the built package from a program of my own, and judged its answers with separate code.
- Eight more costly shapes, among them a circle with 200,000 corners and 8,000 measurements on as many edges. One found bug 3, and the rest grew with about the square, or less.
- 40,000 drawings, each also moved to the edge of the range, with `from` and `to` swapped, and with its outline reversed, started at another corner or closed by a repeat. Only reversing changed a picture, which found bug 4.
- 40,000 drawings that ask for no tier, against the package before the last ticket. Every one that differed had an edge that faced the other way.
- 120,000 mixed drawings in default styles, for gaps in extension lines, leaders, flipped arrows and the distance from a number to its line. Nothing broke a rule. In one, the leaders of two spans under two units long crossed.
- 5 million drawings with empty, flat, doubled or self-crossing outlines, empty texts, and gaps and coordinates up to the limit. I left out bug 1's styles, and none panicked.
- The demo prints well-formed SVG, and its 17 numbers are right.

The style and texts below are as in the first review. "The window" is (0,0), (200,0), (600,300), (600,700), (0,700).

### Bug 3: time grows with the cube for holes measured from the right end
- **Input.** A bar has k holes, its length L is 100k + 100, and its outline is (0,0), (L,0), (L,400), (0,400). "a to b" means (L - a, 400) to (L - b, 400), with no placement and nothing asking. For each i from 1 to k, measure 0 to 100i and 100i to 100i + 50. Then add 0 to 20, 20 to 60, 0 to 40 and 40 to 60.
- **Right answer.** A layout in seconds. README.md says that time grows with the square, and that 20,000 on one side took up to 16 seconds.
- **What it did.** It took 1 s for 5,000 measurements (k = 2,500), 8 to 10 s for 10,000, 64 to 72 s for 20,000, and 213 s for 30,000.

Without the last four measurements, 30,000 take 3 s. Mirrored, so that they start from the left end, they take 17 s. Drawings of a usual size don't suffer: 2,000 take a tenth of a second.

### Bug 4: on an outline with a hole, a sloped dimension can stand too near
- **Input.** The window has a hole, which the outline reaches by going in and back along one line: (0,0), (200,0), (300,400), (200,400), (200,600), (300,600), (300,400), (200,0), (600,300), (600,700), (0,700). Measure (210,370) to (290,430) along the slope.
- **Right answer.** Ends at (402,114) and (482,174), 30 beyond the rake, as they are if the same corners are listed backward, or if there's no hole. NOTES.md says that a tier stands at least that far beyond the place where its extension lines first come out of the object, and the way to the hole has no width to come out into.
- **What it did.** The ends are at (391,128) and (471,188), 12 beyond the rake.

Nothing overlaps. Reversing changed 116 of the 40,000 drawings, and all of those had such a hole.

### For the owner to decide
The first three follow NOTES.md, but 5 and 6 look like breaches of SPEC.md's rule that a contained span sits nearer the object.

5. **On one rake, a span can stand outside the one that contains it.** On the window, along the slope, take (200,0) to (250,38), (430,173) to (480,210), and (430,173) to (470,203). Every point is within half a unit of the rake. The third is inside the second, but joins the first's edge, and stands 82 from the rake while the second stands 30 from it. Without the first, which is far from both, they nest properly. This is a worse effect of question 2, and it happened in 57 of 100,000 such sets.
6. **On a slightly sloping side, a part whose points round to level stands outside the whole.** On (0,0), (1200,3), (1200,700), (0,700), take (0,0) to (1200,3) and (0,0) to (150,0), both along the slope. Both are reported in tier 0 on the top. The whole starts at y = -30, and the part, which counts as straight, is at y = -85. An opening that's a little out of square would meet this.
7. **Rounding a point on a rake can send a straight dimension through the object.** On (0,0), (600,450), (0,450), the width of (410,307) to (510,382) goes on the top, and that of (410,308) to (510,383) on the bottom. Both pairs are half a unit above or below the rake. A sloped edge's facing allows two units for this, and the choice of side allows none.
8. **A copy of the demo can print a wrong size without warning.** README.md offers the demo as a start. If its rake's height asks for `:on(:right)` in place of `:along(:vertical)`, the span is still the height of 500, but its number is the width, 700. The demo as it's committed doesn't do this.
