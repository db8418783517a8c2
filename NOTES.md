# Notes

A wall is the piece of the outline between two corners. A side is the top, the bottom, the left or the right. An edge is the straight line that some sloped dimensions share.

## Rules that must always hold
1. Every measurement that I ask for is drawn, or the call fails and gives the position of a bad entry. No request stops my program.
2. A measurement's extension lines line up exactly with its two points, and reach its dimension line. A sloped dimension's ends are its two points, moved by exactly the same amount, and its extension lines may stray by one unit from the straight line through a point and its end.
3. On any one side or edge, a span that's contained in another sits nearer the object. Where the measurements that ask for the slope all lie along one sloping wall, and along no other, they share one edge. But if they all round to level or plumb, they're straight, and nest only with those on the same side.
4. No number overlaps another number or the outline, and no line or arrowhead runs through one.
5. No measurement stands in a nearer tier than it asked for.

## Other rules that a user would notice

### Sides
- A measurement takes the side where fewer of its extension lines meet the outline. In a tie, measurements that share points go together to the side that's clearer, and then nearer, for all of them. The bottom and the left win a last tie. Sloped measurements have no say.
- For that choice, a line doesn't meet a sloping wall that's within two units of its own point. A corner still counts if a level or plumb wall ends there, but not just for being listed twice.
- A measurement that asks for a side takes no neighbors along. It only has a say in their tie if the other side wouldn't suit it better.
- A side's tiers stand outside the box around the outline, the measured points and all that's drawn for sloped measurements, so never in a notch or a hole. If `text_gap` is so large that a sloped number would leave a gap where an extension line meets its dimension line, they stand farther out, to keep rule 2.
- Where two sides run past the same corner, the left or right side's tiers move out. A side's tiers also move out to keep `text_gap` plus `tier_gap` from those across a very thin object.

### Chains and tiers, on a side or an edge
- Spans that meet end to end and ask for the same tier are chained, the shortest with the shortest where there's a choice, and equal ones in the order that they were given. A span that nesting parts from that neighbor may be chained to another. Two such free ends are only left unchained if chaining them, with the other chains as they are, would break rule 3.
- A chain takes the first tier, from the one that it asks for, that has room and is beyond every span that it contains. It moves out as a whole, even if only one of its spans has to. Equal spans take different tiers.
- Where two chains want the same room, the one whose longest span is shorter goes first, as far as nesting allows, whatever they ask for. README.md's known limits have the exception.

### Arrows and numbers, on a side or an edge
- A number sits on the side of its line that's away from the object, so on the bottom it's below its line.
- Arrows flip outward when a span is shorter than two arrowheads and a text gap. Two such spans that are chained share a dot.
- A number that's too long for its span moves past a free end of its chain. If both ends are free, it takes the one with fewer extension lines, counting those of every tier, or else the right or lower one. If neither is, it's lifted to a second row, with a leader, which may lie on an extension line.
- Every extension line, sloped or straight, has gaps for every number.
- Each dimension is complete by itself, so neighbors may repeat an extension line or an end mark.

### Along a slope
- Slanted pairs that ask for the slope go longest first, and equal ones in the order that they were given. Each joins the first edge that's near both its points, which means within two units, or else starts an edge.
- An edge starts on the line of a sloping wall that's near both of those points: the longest, and then the first listed. A wall ends at its corners. If there's none, it starts on the line through the points themselves.
- Then each level or plumb pair that asks for the slope joins the first edge that's near both its points, however far along it they are, and is sloped in every way. It never starts an edge.
- Whether spans meet or nest is judged along the edge, with no rounding. Two points that are both near an edge can be square to it. Their span then has no length, is inside any span that it meets, and is never chained.
- Extension lines are square to their edge, and may cross the outline and other lines. The whole edge faces the way where fewer of them start inside the object, then the way where fewer meet the outline, then the way where the outline reaches less far beyond it, then downward. For this, a line starts `point_gap` from its point, or two units if that's more, and goes on without end. A start that's on the outline may count either way.
- A tier's line stands at least `point_gap + object_gap + arrow_half_width` beyond its points or, for points inside the object, beyond the place where their extension lines first come out of it. The way to a hole, where the outline goes in and back along one line, has no width to come out into. A point on the outline counts as inside if its extension line sets off through the object or along the outline. A tier may stand in a notch or a cut-off corner.
- A tier moves out to the first place where its lines, leaders, marks and numbers are outside the outline, and `text_gap` from it and from those of other edges. Where two edges want the same room, the one that was started later keeps it.
- A number's length and depth are what its upright box covers along the edge and square to it, and its nearest corner is at the usual distance from its line. A leader ends where it meets the box, heading for its center.
