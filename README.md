# dimensions
This Stet package arranges dimension lines and their numbers around a drawing. It's for a program that draws a made-to-measure object, such as a window or a worktop, and has to show its sizes legibly.

You give it the outline, the pairs of points to measure and the size of each number's text. It picks a side for each measurement, joins neighbors into chains, and stacks the rest in rows called tiers, with short spans inside long ones. It moves arrows and numbers out of tight gaps. You get back lines, arrowheads and text boxes, which you can draw with whatever you like.

## A first drawing
Add the package to your project with `stet add PATH/TO/THIS/FOLDER drawing/dimensions`. Save this as src/main.stet, and run it with `stet run src/main.stet`.

```stet
import drawing/dimensions { Measurement, Point, TextSize }

fn main() {
  outline = [
    Point { x: 0, y: 0 },
    Point { x: 400, y: 0 },
    Point { x: 400, y: 300 },
    Point { x: 0, y: 300 },
  ]

  text = TextSize { width: 22, height: 12 }
  layout = dimensions.arrange(outline, [
    Measurement { from: outline[0], to: outline[1], text },
    Measurement { from: outline[0], to: Point { x: 120, y: 0 }, text },
    Measurement { from: outline[1], to: outline[2], text },
  ])

  for dimension in layout.dimensions {
    Console.print("{dimension.side}, tier {dimension.tier}: {dimension.lines().size} lines")
  }
}
```

The short width stands nearer to the object than the whole one, so it prints this:

    top, tier 1: 3 lines
    top, tier 0: 3 lines
    right, tier 0: 3 lines

demo/main.stet draws a whole window as SVG, and is a good start for your own drawing code. In this folder, build it with `stet build demo/main.stet -o tmp/demo`, and run `tmp/demo > window.svg`.

## What you give
- **Coordinates** are whole numbers from -1,000,000,000 to 1,000,000,000, so choose a unit that's fine enough, such as a tenth of a pixel. x grows to the right, and y grows downward. Text sizes are in the same unit.
- **The outline** is the corners of a closed polygon, and the piece between two corners is called a wall. For a curve, give a polygon that encloses it.
- **A measurement's `placement`** is `:anywhere` unless you set it, and `:on(:top)` asks for a side. A slanted pair of points, which is neither level nor plumb, needs a placement. A side, `:along(:horizontal)` or `:along(:vertical)` measures its width or its height, and `:along_slope` measures its true length.
- **A measurement's `tier`** asks for a row from 0 to 100, so that each kind of size can have its own. It's 0 unless you set it, and has no say in the measurement's side or in which way a slope faces. The measurement stands in that tier if it can, and otherwise in the first one beyond where it can. Check a number from outside with `Tier.of(number)`, which returns none if it's out of range.
- **A style** is optional, and by default suits your tallest text. To change one thing, pass `Style { ..Style.for_text_height(12), keeps_text_upright: true }` as the third argument. src/style.stet has the other fields.

`arrange` fails if a coordinate is out of range, a slanted pair has no placement, or a measurement has no length. Its `Problem` gives the position of the bad entry.

## What you get
`layout.bounds` is the box around everything, and `layout.dimensions` has a `Dimension` for each measurement, in your order.

| Part | How to draw it |
|-|-|
| `lines()` | Stroke each segment. They're also there separately, as `line`, `from.extension`, `to.extension` and `leader`. An extension line is in several pieces if it has gaps for numbers. |
| `from.mark`, `to.mark` | Fill the `:arrow`'s triangle or the `:dot`'s circle. |
| `text` | Center the number in this box. If `is_text_turned`, turn it a quarter turn counterclockwise. |

A dimension's `tier` is the one that it got, which may be past 100. Empty tiers count in that number, but take no room. NOTES.md has the rules for what goes where.

## Measuring along a slope
A slanted pair that asks for `:along_slope` gets a sloped dimension, which follows the slope. Every other kind is called straight, and a dimension's `is_sloped()` says which it is. You draw both in the same way, and a sloped one's number is always upright.

Sloped dimensions on one straight line have the same `edge`, which has its own tiers from 0. Their `side` is `:top` if they're above it, and `:bottom` if they're below. Their positions are rounded to whole units, and some are padded by a few so that nothing overlaps.

You can round your points on to a sloping wall. Measurements whose points are within two units of it share that wall as their edge, unless they also fit an edge that was started earlier. On a slight slope, a pair may round to level or plumb. If it asks for the slope, it's still sloped when it's within two units of an edge, and otherwise it's treated as `:anywhere`.

## What's proved, and what's only tested
The proofs take your text sizes as true and stop at the `Layout`, so they say nothing of stroke widths or of your drawing code. They're about calls that don't panic. **That `arrange` never panics is only tested,** though no request is known to make it.

### Proved
These hold for every outline, list of measurements and style, with no check at run time. The claims are on `arrange` and `lines`, and src/rules.stet and src/slope_rules.stet define their terms.

These are true of every call:
- `arrange` finishes. It refuses a request only for the three reasons above, and always for those, and the `Problem` names an entry that has that fault.
- There's one dimension for each measurement, in order. It's sloped only if it asked for that, and always if a slanted pair did. A straight one is on a side that its placement allows.
- A sloped dimension's points are within two units of its edge. One that asks for the slope is only straight if no dimension's edge is that near.
- If all that ask for the slope lie along one sloping wall, and along no other, then they all have the same edge, or are all straight.
- No dimension's `tier` number is lower than its measurement asked for.
- Each text box has the size that you gave, turned if `is_text_turned`.
- `lines()` has the dimension line, both extension lines and the leader, and nothing else.

These are true of straight dimensions:
- Both ends, and every piece of the extension lines, are exactly in line with the measured points.
- An extension line runs from `point_gap` past its point to `overshoot` past its dimension line, and loses only stretches that are within `text_gap` of a number. It always reaches its dimension line.
- On any one side, a span that's contained in another is nearer to the object. So is a lower tier, and the dimensions in one tier are in line with one another.
- A number doesn't overlap or touch the outline or any other number. It stands on its own dimension line, or else an unbroken leader runs to it from the middle of its span.
- Their dimension lines and extension lines touch no number. Their leaders, arrowheads and dots may touch a number's box, but never enter it.

These are true of sloped dimensions:
- The two ends are the measured points, moved by exactly the same amount. Each piece of an extension line is within one unit of the straight line through its point and its end.
- Their dimension lines and extension lines touch no straight dimension's number, and their leaders, arrowheads and dots enter none.

### Checked on every call
Sloped dimensions are placed with floats, and then checked in whole numbers. It's proved that `arrange` panics rather than return a layout that breaks one of these rules.
- Of two dimensions with the same edge, one whose span is contained in the other's is nearer to the object.
- A sloped dimension's number is outside the outline, and touches neither it nor another sloped one's number.
- A sloped dimension's line and extension lines touch no sloped one's number, and its leader, arrowheads and dots enter none.
- A sloped extension line gets as far as its end, however many gaps it has.

### Only tested
These are tested on examples and on generated drawings.
- The checks above always pass, even in the tightest styles, and nothing else panics. No sum overflows at the largest coordinates and sizes, with up to 2,000 measurements. Short of an overflow, it's proved that chaining spans that have a length, and choosing tiers, don't panic.
- Where the placement leaves a choice, the side is chosen as NOTES.md says. Rounding on a slope doesn't send a width or a height through the object.
- Edges are started and joined as NOTES.md says, and only a slanted pair starts one.
- An edge faces the way that NOTES.md says, and its tiers stand as far out as it says, even on an outline with a hole. They keep `text_gap` from the outline and from other edges' tiers, and a lower tier is nearer to the object.
- A sloped dimension's line runs between its ends, and its number stands on it or has a leader. Its extension lines are square to its edge, have their full length, and lose only the stretches beside numbers.
- Dimension lines stand clear of the outline, and straight ones stand outside sloped ones.
- A measurement gets the first tier where it can stand, and an empty tier takes no room. Asking for a tier has no say in its side, edge or facing.
- Where two want the same room, the shorter goes first, apart from the limit below.
- Neighbors are chained just when they ask for the same tier, unless nesting rules it out.
- Marks are at the ends of their span, and a number that fits is centered on it. Arrows flip and numbers move as NOTES.md says.
- Numbers on the left and the right are turned, unless the style keeps them upright. Those on a slope never are.
- An extension line stops a full `text_gap` short of a number, give or take rounding on a slope, and `bounds` holds everything.
- A style that you pass is the one that's used.

The sizes in the default style, and the way that a side's tiers give way at a corner, are tested only on examples.

## Known limits
- **An undercut wall may face through the object.** When as many of its extension lines start inside the object either way, as on the wall of a dovetail slot, its dimension can land beyond the far side.
- **A sloping wall at a square inside corner may stand far away,** though there's room beside it. One extension line runs along the other wall, which counts as being inside the object.
- **Away from the outline, rounding can part the measurements on one slope.** There an edge follows the two points of its longest measurement, and a short one can tilt it so far that others get an edge of their own. Then a chain may have a step in it, or a span may stand outside one that contains it. Measuring that slope's whole length too keeps them together.
- **Pairs that all round to level or plumb are straight,** and nest only with those on the same side. On the slightly sloping floor of a recess, a part can go on the top while the whole goes on the bottom.
- **Where nesting breaks a chain, a longer span may get the nearer tier.** A span that's contained in another still sits nearer the object.
- **Time usually grows with the square of the number of measurements.** On one side, 2,000 took about a tenth of a second, and 20,000 took up to 16 seconds. On slopes, 2,000 took up to 2 seconds, and 10,000 took up to 50. Where nesting breaks a chain, time may grow with the cube, and one such drawing took 70 seconds for 20,000.
