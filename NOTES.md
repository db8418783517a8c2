# Notes

## Open questions about the spec
- **Should a slanted pair of points be measured along its slope?** The spec speaks of sides, so there are four, and every dimension line is horizontal or vertical. A slanted pair is refused unless the caller asks for its width or its height, since a guess could put a true number on the wrong distance.
- **Which of two equal spans is "contained in" the other?** Neither. Both are drawn, in different tiers.

## Rules that must always hold
1. Every measurement that I ask for is drawn, or the call fails and says which one it couldn't draw.
2. A measurement's extension lines line up exactly with its two points, and reach its dimension line.
3. On any one side, a span that's contained in another sits nearer the object.
4. No number overlaps another number or the outline.
5. No line or arrowhead runs through a number.
