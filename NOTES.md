# Notes

## Open questions about the spec
- **Does rule 8 reach pairs that all round to level or plumb?** Such a pair never starts an edge, so with no slanted one they're all straight, and only nest with those on the same side (rule 3). On the slightly sloping floor of a recess, a part can go on the top while the whole, whose lines meet the walls, goes on the bottom.

## Rules that must always hold
1. Every measurement that I ask for is drawn, or the call fails and gives the position of a bad entry. No request stops my program.
2. A measurement's extension lines line up exactly with its two points, and reach its dimension line. A sloped one may stray by one unit from the straight line through its point and its end.
3. On any one side or sloping edge, a span that's contained in another sits nearer the object.
4. No number overlaps another number or the outline.
5. No line or arrowhead runs through a number.
6. A sloped dimension's two ends are its two points, moved by exactly the same amount.
7. No measurement stands in a nearer tier than it asked for.
8. Where the measurements that ask for the slope all lie along one sloping side of the outline, and along no other, one that's contained in another sits nearer the object.

## Other rules that a user would notice
- A measurement takes the side where fewer of its extension lines meet the outline. In a tie, measurements that share points go together to the side that's clearer, and then nearer, for all of them. One that asks for a side only has a say in that if the other side wouldn't suit it better. The bottom and the left win a last tie. Sloped measurements have no say.
- For that choice, a line doesn't meet a sloping side that's within two units of its own point. A corner still counts if a level or plumb side ends there, but not just for being listed twice.
- A measurement that asks for a side takes no neighbors along.
- A side's tiers stand outside the box around the outline, the measured points and all that's drawn for sloped measurements, so never in a notch or a hole. If `text_gap` is so large that a sloped number would leave a gap where an extension line meets its dimension line, they stand farther out, to keep rule 2.
- A measurement asks for a tier from 0 to 100, and for 0 if it doesn't say. That has no say in its side, edge or facing.
- A chain takes the first tier, from the one that it asks for, that has room and is beyond every span that it contains. That may be past 100. It moves out as a whole, even if only one of its spans has to.
- Where two chains want the same room, the one whose longest span is shorter goes first, as far as nesting allows, whatever they ask for. But where nesting breaks a chain, a longer span may get the nearer tier, and time may grow with the cube of the number of measurements.
- An empty tier takes no room, but counts in the tier numbers.
- Equal spans take different tiers.
- Spans on one side that meet end to end and ask for the same tier are chained, the shortest with the shortest where there's a choice, and equal ones in the order that they were given. A span that nesting parts from that neighbor may be chained to another. Two free ends that meet are only left unchained if they ask for different tiers, or if chaining them, with the other chains as they are, would break rule 3.
- A number sits on the side of its line that's away from the object, so on the bottom it's below its line. An arrowhead may touch its box.
- Arrows flip outward when a span is shorter than two arrowheads and a text gap. Two such spans that are chained share a dot.
- A number that's too long for its span moves past a free end of its chain. If both ends are free, it takes the one with fewer extension lines, counting those of every tier, or else the right or lower one. If neither is, it's lifted to a second row, with a leader, which may lie on an extension line.
- Where two sides run past the same corner, the left or right side's tiers move out. A side's tiers also move out to keep `text_gap` plus `tier_gap` from those across a very thin object.
- Each dimension is complete by itself, so neighbors may repeat an extension line or an end mark.

### Along a slope
- Slanted pairs that ask for the slope are taken longest first, and equal ones in the order that they were given. Each joins the first edge whose line is near both its points, which means within two units, or else starts an edge.
- An edge starts on the line of a sloping side of the outline that's near both of those points: the longest, and then the first listed. A side ends at its corners. If there's none, it starts on the line through the points themselves.
- Then each level or plumb pair that asks for the slope joins the first edge whose line is near both its points, however far along that line they are, and is sloped in every way. It never starts an edge, and is straight if none fits.
- An edge counts as a side, with its own tiers from 0. The rules above for chains, tiers, arrows, dots, moved numbers and leaders apply along it. Whether spans meet or nest is judged along the edge, with no rounding.
- Extension lines are square to their edge, and may cross the outline and other lines. The whole edge faces the way where fewer of them start inside the object, then the way where fewer meet the outline, then the way where the outline reaches less far beyond it, then downward. For this, a line starts `point_gap` from its point, or two units if that's more, and goes on without end. A start that's on the outline may count either way.
- A tier's line stands at least `point_gap + object_gap + arrow_half_width` beyond its points or, for points inside the object, beyond the place where their extension lines first come out of it. The way to a hole, where the outline goes in and back along one line, has no width to come out into. A point on the outline counts as inside if its extension line sets off through the object or along the outline. A tier may stand in a notch or a cut-off corner.
- A tier moves out to the first place where its lines, leaders, marks and numbers are outside the outline, and `text_gap` from it and from those of other edges. Where two edges want the same room, the one that was started later keeps it.
- Two points that are both near an edge can be square to it. Their span then has no length, is inside any span that it meets, and is never chained.
- Numbers are upright. A number's length and depth are what its box covers along the edge and square to it, and its nearest corner is at the usual distance from its line. A leader ends where it meets the box, heading for its center.
- Every extension line, sloped or straight, has gaps for every number.
- Coordinates are whole, so positions are rounded, and padded by a few units where that could make things overlap.
