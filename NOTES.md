# Notes

## Open questions about the spec
- **Should a slanted pair of points be measured along its slope?** The spec speaks of sides, so there are four, and every dimension line is horizontal or vertical. A slanted pair is refused unless the caller asks for its width or its height, since a guess could put a true number on the wrong distance.
- **Which of two equal spans is "contained in" the other?** Neither. Both are drawn, in different tiers.
- **Should a measurement that asks for a side take its neighbors along?** It doesn't. If one of a row of holes near the bottom asks for the top, the rest stay on the bottom. Otherwise, moving just an overall width would move its details too.
- **May an arrowhead touch a number?** It can, if `arrow_half_width` is at least `text_gap`. In the default style, that's for text that is 1 to 4, 7 or 8 units high. Otherwise, numbers would stand farther from their lines.
- **May a leader lie on an extension line?** It does, if a tight span's middle is also measured to from an outer tier, as the demo's mullion is. The leader then looks like part of that line. Otherwise, it would have to start off center.

## Rules that must always hold
1. Every measurement that I ask for is drawn, or the call fails and says which one it couldn't draw.
2. A measurement's extension lines line up exactly with its two points, and reach its dimension line.
3. On any one side, a span that's contained in another sits nearer the object.
4. No number overlaps another number or the outline.
5. No line or arrowhead runs through a number.

## Other rules that a user would notice
- A measurement takes the side where fewer of its extension lines meet the outline. In a tie, measurements that share points go together to the side that's clearer, and then nearer, for all of them. One that asks for a side only has a say in that if the other side wouldn't suit it better. The bottom and the left win a last tie.
- Tiers stand outside the box around the outline and the measured points. Nothing is placed in a notch or a hole.
- Spans on one side that meet end to end are chained, the shortest with the shortest where there's a choice, and equal ones in the order that they were given. A span that nesting parts from that neighbor may be chained to another. Two free ends that meet are only left unchained if chaining them, with the other chains as they are, would break rule 3.
- A number sits on the side of its line that's away from the object, so on the bottom it's below its line.
- Arrows flip outward when a span is shorter than two arrowheads and a text gap. Two such spans that are chained share a dot.
- A number that's too long for its span moves past a free end of its chain. If both ends are free, it takes the one with fewer extension lines, counting those of every tier, or else the right or lower one. If neither is, it's lifted to a second row, with a leader.
- Where two sides run past the same corner, the left or right side's tiers move out. A side's tiers also move out to keep `text_gap` plus `tier_gap` from those across a very thin object.
- Each dimension is complete by itself, so neighbors may repeat an extension line or an end mark.
