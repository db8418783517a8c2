// Points, boxes and the four sides of a drawing. x grows to the right, and y grows downward.

pub data Point { x: Int, y: Int }
pub data Segment { from: Point, to: Point }
pub data Rect { left: Int, top: Int, right: Int, bottom: Int }

// A stretch of one axis.
internal data Span { low: Int, high: Int }

pub type Axis = horizontal | vertical

// A side's axis is the one that its dimension lines run along.
pub table Side | axis: Axis {
  top          | :horizontal
  bottom       | :horizontal
  left         | :vertical
  right        | :vertical
}

internal fn Span.between(a: Int, b: Int) -> Span { Span { low: min(a, b), high: max(a, b) } }

internal fn Span.length(self) -> Int { @high - @low }

internal fn Span.middle(self) -> Int { (@low + @high).floor_div(2) }

internal fn Span.widened(self, margin: Int) -> Span {
  Span { low: @low - margin, high: @high + margin }
}

internal fn Span.union(self, other: Span) -> Span {
  Span { low: min(@low, other.low), high: max(@high, other.high) }
}

// Spans that only touch don't overlap.
internal fn Span.overlaps(self, other: Span) -> Bool { @low < other.high and other.low < @high }

// A span doesn't surround its own ends.
internal fn Span.surrounds(self, at: Int) -> Bool { @low < at < @high }

// The two may share one end, but a span isn't inside an equal one.
internal fn Span.is_inside(self, outer: Span) -> Bool {
  outer.low <= @low and @high <= outer.high and self != outer
}

// An equal span counts too.
internal spec fn Span.covers(self, inner: Span) -> Bool {
  @low <= inner.low and inner.high <= @high
}

// The two don't even touch.
internal spec fn Span.is_apart(self, other: Span) -> Bool { @high < other.low or other.high < @low }

internal fn Point.plus(self, step: Point) -> Point { Point { x: @x + step.x, y: @y + step.y } }

// The move from the segment's start to its end.
internal fn Segment.step(self) -> Point { Point { x: @to.x - @from.x, y: @to.y - @from.y } }

// It's neither level nor plumb.
internal fn Segment.is_slanted(self) -> Bool { @from.x != @to.x and @from.y != @to.y }

internal fn Segment.squared_length(self) -> Int {
  step = @step()
  step.x * step.x + step.y * step.y
}

internal fn Segment.length(self) -> F64 {
  x = F64(@step().x)
  y = F64(@step().y)
  (x * x + y * y).sqrt()
}

pub fn Rect.at(point: Point) -> Rect {
  Rect { left: point.x, top: point.y, right: point.x, bottom: point.y }
}

pub fn Rect.width(self) -> Int { @right - @left }

pub fn Rect.height(self) -> Int { @bottom - @top }

// Clockwise from the top left.
internal fn Rect.corners(self) -> [Point; 4] {
  [
    Point { x: @left, y: @top },
    Point { x: @right, y: @top },
    Point { x: @right, y: @bottom },
    Point { x: @left, y: @bottom },
  ]
}

internal fn Rect.widened(self, margin: Int) -> Rect {
  Rect {
    left: @left - margin,
    top: @top - margin,
    right: @right + margin,
    bottom: @bottom + margin,
  }
}

pub fn Rect.union(self, other: Rect) -> Rect {
  Rect {
    left: min(@left, other.left),
    top: min(@top, other.top),
    right: max(@right, other.right),
    bottom: max(@bottom, other.bottom),
  }
}

// One piece of code lays out all four sides, in coordinates of the side's own. `along` runs with
// its dimension lines, and `outward` grows away from the object.

internal fn Axis.along(self, point: Point) -> Int {
  match self {
    :horizontal => point.x
    :vertical => point.y
  }
}

internal fn Side.outward(self, point: Point) -> Int {
  match self {
    :top => -point.y
    :bottom => point.y
    :left => -point.x
    :right => point.x
  }
}

internal fn Side.point(self, along: Int, outward: Int) -> Point {
  claim @axis.along(result) == along and @outward(result) == outward

  match self {
    :top => Point { x: along, y: -outward }
    :bottom => Point { x: along, y: outward }
    :left => Point { x: -outward, y: along }
    :right => Point { x: outward, y: along }
  }
}

internal fn Side.along_span(self, rect: Rect) -> Span {
  match @axis {
    :horizontal => Span { low: rect.left, high: rect.right }
    :vertical => Span { low: rect.top, high: rect.bottom }
  }
}

internal fn Side.outward_span(self, rect: Rect) -> Span {
  match self {
    :top => Span { low: -rect.bottom, high: -rect.top }
    :bottom => Span { low: rect.top, high: rect.bottom }
    :left => Span { low: -rect.right, high: -rect.left }
    :right => Span { low: rect.left, high: rect.right }
  }
}

// The outward coordinate of the box's border on this side.
internal spec fn Side.far_border(self, rect: Rect) -> Int {
  match self {
    :top => -rect.top
    :bottom => rect.bottom
    :left => -rect.left
    :right => rect.right
  }
}

// The outward coordinate of the border that's opposite that one.
internal spec fn Side.near_border(self, rect: Rect) -> Int {
  match self {
    :top => -rect.bottom
    :bottom => rect.top
    :left => -rect.right
    :right => rect.left
  }
}

internal fn Side.rect(self, along: Span, outward: Span) -> Rect {
  claim @along_span(result) == along and @outward_span(result) == outward

  match self {
    :top => Rect { left: along.low, top: -outward.high, right: along.high, bottom: -outward.low }
    :bottom => Rect { left: along.low, top: outward.low, right: along.high, bottom: outward.high }
    :left => Rect { left: -outward.high, top: along.low, right: -outward.low, bottom: along.high }
    :right => Rect { left: outward.low, top: along.low, right: outward.high, bottom: along.high }
  }
}
