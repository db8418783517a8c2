# Reviews

## 2027-01-09, at 8f782e2
I called the built package from a program of my own, and judged its answers with separate code.
- 4.4 million sloped drawings in odd styles, and 17 million two-measurement ones, looking for a panic. That found bug 1.
- 360,000 sets of 3 to 12 spans on one side, with and without asked tiers, for who gets the room. That found bug 2.
- 51,000 worktops, gables, notches and stars, turned and mirrored, for facing, the order of tiers, clearance from the outline, `bounds`, and asking having no say in side, edge or facing. Nothing broke a rule.
- 40,000 mixed drawings with many ties, for the choice of side, `bounds` and dimension lines that cross. Nothing broke a rule.
- Eight costly shapes with 1,000 to 4,000 measurements. Time grew with the square, to 2.5 s at most. Memory can too: two tight, parallel sloping chains took 100 MB for 2,000 and 370 MB for 4,000.
- README.md's example, in a new project, prints what it says.

Unless one is given, the style below is the ticket's (arrow length 15, arrow half width 5, text gap 5, object gap 20, tier gap 10, point gap 5, overshoot 10), and every text is 30 by 20.

### Bug 1: `arrange` panics on two measurements along a slope
- **Input.** The outline is (0,0), (330,380), (0,380). The style has arrow length 5, arrow half width 1, text gap 2, object gap 8, tier gap 1, point gap 2 and overshoot 3. Both measurements are `:along_slope`:
  - (0,0) to (292,337), with a text of 20 by 12
  - (147,170) to (330,380), with a text of 22 by 12, asking for tier 1
- **Right answer.** A layout with the first in tier 0 and the second in tier 1, as there is if the tier gap or the half width is 2. The request is valid, and rule 1 of NOTES.md says that every measurement is drawn, or the call fails and names one.
- **What it did.** It panicked with "the padding leaves room for all rounding", which stops the caller's program, with no drawing and no `Problem`.

It's rare: 3 of 3.2 million drawings like this one. The other two have the same style and placements, apart from the second's text gap of 5:
- On (0,0), (270,290), (0,290): (0,0) to (198,213), and (101,109) to (270,290) asking for tier 1. Both texts are 20 by 8.
- On (0,0), (330,380), (0,380): (0,0) to (226,261) with 20 by 12, and (114,132) to (330,380) with 18 by 12, asking for tier 1.

Nine of the drawings in odd styles panicked too, some with nothing asking for a tier. Each panic that I looked at had a tier gap of 1 and a half width of 1. The default style has those for text up to 2 high, though 7 million such drawings didn't panic.

### Bug 2: a longer span takes the nearer tier from a shorter one
- **Input.** The outline is (0,0), (600,0), (600,400), (0,400). Along y = 400, with no placement and nothing asking, measure 0 to 200, 100 to 400, 0 to 500, 500 to 600 and 200 to 600.
- **Right answer.** 0 to 200 in tier 0 at y = 430, and 100 to 400 in tier 1 at y = 475, as they are without the last measurement. NOTES.md says that where two want the same room, the chain whose longest span is shorter goes first, as far as nesting allows. Neither of these is chained in the answer, and neither contains another span.
- **What it did.** 100 to 400 is in tier 0, and 0 to 200 in tier 1.

The drawing is still legible. It happens with asked tiers too, and in about 1% of random sets of 8 spans and 4% of sets of 12. The last ticket wanted drawings that don't ask to stay exactly as they were, so the owner may prefer to change the rule.

### For the owner to decide
These follow NOTES.md, so they aren't bugs, but each could mislead the workshop.
1. **Asking for tier 1 can put a size in the nearest row.** This is NOTES.md's open question, and the ticket's own example. On bug 2's outline, take panes 0 to 200, 200 to 400 and 400 to 600, and a handle 200 to 300 that asks for tier 1. The handle is at y = 430, and all the panes move out to tier 2 at y = 475. Without the handle, the panes are the nearest row.
2. **Short measurements on one rake can get different edges, and then asking doesn't part their rows.** On the window (0,0), (200,0), (600,300), (600,700), (0,700), take (200,0) to (250,38), and (550,263) to (600,300) asking for tier 1. All four points are within half a unit of the rake. They're reported in tiers 0 and 1 of two edges, and both stand 30 from the rake, in what looks like one row.
3. **An undercut wall still faces through the object,** as the worktop's diagonals used to. On (0,0), (500,0), (400,200), (800,200), (700,0), (1200,0), (1200,700), (0,700), the wall (500,0) to (400,200) has ends at (73,-213) and (-27,-13), beyond the corner (0,0). One extension line starts inside either way, so the new test is a tie.
4. **A sloping wall at a square inside corner stands far away, though there's room beside it.** On (0,100), (100,0), (400,300), (700,0), (800,100), (400,500), the wall (100,0) to (400,300) has ends at (421,-321) and (721,-21), about 450 away. Its extension line runs along the other wall, which counts as inside.
