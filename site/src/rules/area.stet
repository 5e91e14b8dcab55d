// A rectangle on the canvas.
import ./plan { Spot }

pub data Area { left: Int, top: Int, width: Int, height: Int }

pub fn area_around(center: Spot, width: Int, height: Int) -> Area {
  Area { left: center.x - width / 2, top: center.y - height / 2, width, height }
}

pub fn Area.center(self) -> (Int, Int) { (@left + @width / 2, @top + @height / 2) }

// One is wholly to the side of the other, or wholly above it.
pub spec fn Area.is_apart_from(self, other: Area) -> Bool {
  max(@left, other.left) >= min(@left + @width, other.left + other.width)
    or max(@top, other.top) >= min(@top + @height, other.top + other.height)
}

pub fn Area.overlaps(self, other: Area) -> Bool {
  @left < other.left + other.width
    and other.left < @left + @width
    and @top < other.top + other.height
    and other.top < @top + @height
}

// A point on the edge counts as inside.
pub fn Area.contains(self, point: Spot) -> Bool {
  0 <= point.x - @left <= @width and 0 <= point.y - @top <= @height
}
