// The sizes of arrowheads and gaps, in the drawing's own units.

import ./request { Length, TextSize, max_length }

pub type PositiveLength = Int where 1 <= it <= max_length

pub data Style {
  arrow_length: PositiveLength,

  // How far an arrowhead reaches to each side of its line. It's also the radius of a dot.
  arrow_half_width: PositiveLength,

  // The clear space around a number.
  text_gap: PositiveLength,

  // The space between the object and the first tier, and the extra space between two tiers.
  object_gap: PositiveLength,
  tier_gap: PositiveLength,

  // An extension line starts `point_gap` from its point, and ends `overshoot` past its dimension
  // line.
  point_gap: Length,
  overshoot: Length,

  // Numbers on the left and the right are turned to run along their lines, unless this is set.
  keeps_text_upright: Bool = false,
}

// Proportions that suit numbers of the given height.
pub fn Style.for_text_height(height: PositiveLength) -> Style {
  Style {
    arrow_length: (height * 3).ceil_div(4),
    arrow_half_width: height.ceil_div(6),
    text_gap: height.ceil_div(4),
    object_gap: height,
    tier_gap: height.ceil_div(2),
    point_gap: height.ceil_div(4),
    overshoot: height.ceil_div(3),
  }
}

// The space between one chain and another.
internal fn Style.clearance(self) -> Int { @text_gap + @tier_gap }

// From the object to the dimension lines of a first tier that has nothing in its way.
internal fn Style.first_distance(self) -> Int { @point_gap + @object_gap + @arrow_half_width }

// Proportions that suit the tallest of the texts.
pub fn suiting(texts: [TextSize]) -> Style {
  var height = 1
  for text in texts { height = max(height, text.height) }
  Style.for_text_height(height)
}
