// Rectangles in a window, whose top left corner is at 0, 0.

// Every coordinate fits in a C `int`.
export const max_pixels = 2_147_483_647

pub type Pixels = Int where 0 <= it <= max_pixels

// A length that's needed. Minimums add up, so it may be more than any window has.
pub type Length = Int where 0 <= it

// Along `horizontal`, things are side by side. Along `vertical`, one is above the other.
pub type Axis = horizontal | vertical

pub data Extent { width: Length, height: Length }

pub fn Extent.along(self, axis: Axis) -> Length {
  match axis {
    :horizontal => @width
    :vertical => @height
  }
}

// Returns the smallest extent that can hold either of the two.
pub fn Extent.union(self, other: Extent) -> Extent {
  Extent { width: max(@width, other.width), height: max(@height, other.height) }
}

// Returns the smallest extent that can hold both, with `gap` between them.
pub fn Extent.joined(self, other: Extent, axis: Axis, gap: Pixels) -> Extent {
  length = Length.of(i128(@along(axis)) + other.along(axis) + gap)
    else panic("it takes billions of panes for their minimums to overflow")

  match axis {
    :horizontal => Extent { width: length, height: max(@height, other.height) }
    :vertical => Extent { width: max(@width, other.width), height: length }
  }
}

// It has the pixels from `x` up to but not including `x + width`, and likewise from `y`.
pub data Rect { x: Pixels, y: Pixels, width: Pixels, height: Pixels }
  where x + width <= max_pixels and y + height <= max_pixels

pub fn Rect.start(self, axis: Axis) -> Pixels {
  match axis {
    :horizontal => @x
    :vertical => @y
  }
}

pub fn Rect.length(self, axis: Axis) -> Pixels {
  match axis {
    :horizontal => @width
    :vertical => @height
  }
}

// Returns the band of this rectangle that begins `offset` pixels along `axis`.
pub fn Rect.band(self, axis: Axis, offset: Pixels, length: Pixels) -> Rect {
  require offset + length <= @length(axis)

  match axis {
    :horizontal => Rect { ..self, x: @x + offset, width: length }
    :vertical => Rect { ..self, y: @y + offset, height: length }
  }
}
