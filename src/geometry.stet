// Positions in the picture, in pixels from its top left, and whether shapes touch.

pub data Spot { x: F64, y: F64 }
pub data Area { left: F64, top: F64, right: F64, bottom: F64 }
pub data Disc { center: Spot, radius: F64 }
pub data Segment { from: Spot, to: Spot }

pub fn Spot.moved(self, across: F64, down: F64, times: F64 = 1.0) -> Spot {
  Spot { x: @x + across * times, y: @y + down * times }
}

pub fn Spot.distance_to(self, other: Spot) -> F64 { (other.x - @x).hypot(other.y - @y) }

pub fn Area.contains(self, other: Area) -> Bool {
  @left <= other.left and other.right <= @right and @top <= other.top and other.bottom <= @bottom
}

pub fn Area.overlaps(self, other: Area) -> Bool {
  @left <= other.right and other.left <= @right and @top <= other.bottom and other.top <= @bottom
}

pub fn Area.grown(self, margin: F64) -> Area {
  Area {
    left: @left - margin,
    top: @top - margin,
    right: @right + margin,
    bottom: @bottom + margin,
  }
}

pub fn Disc.contains(self, spot: Spot) -> Bool {
  (spot.x - @center.x).powi(2) + (spot.y - @center.y).powi(2) < @radius.powi(2)
}

pub fn Disc.touches(self, other: Disc) -> Bool {
  Disc { ..self, radius: @radius + other.radius }.contains(other.center)
}

// Whether the other's outline runs through this disc.
pub fn Disc.crosses(self, other: Disc) -> Bool {
  @touches(other) and @center.distance_to(other.center) + @radius > other.radius
}

pub fn Disc.overlaps(self, area: Area) -> Bool {
  @contains(Spot {
    x: @center.x.clamp(area.left, area.right),
    y: @center.y.clamp(area.top, area.bottom),
  })
}

pub fn Segment.bounds(self) -> Area {
  Area {
    left: min(@from.x, @to.x),
    top: min(@from.y, @to.y),
    right: max(@from.x, @to.x),
    bottom: max(@from.y, @to.y),
  }
}

pub fn Segment.crosses(self, area: Area) -> Bool {
  if not @bounds().overlaps(area) { return false }

  // It misses if all four corners are on one side of it.
  corners = [
    (area.left, area.top),
    (area.right, area.top),
    (area.left, area.bottom),
    (area.right, area.bottom),
  ]
  sides =
    corners.map(((x, y)) => (@to.x - @from.x) * (y - @from.y) - (@to.y - @from.y) * (x - @from.x))
  sides.any(side => side >= 0.0) and sides.any(side => side <= 0.0)
}

// The segment mustn't be a single spot.
pub fn Segment.enters(self, disc: Disc) -> Bool {
  (across, down) = (@to.x - @from.x, @to.y - @from.y)
  along = (disc.center.x - @from.x) * across + (disc.center.y - @from.y) * down
  disc.contains(
    @from.moved(across, down, (along / (across * across + down * down)).clamp(0.0, 1.0))
  )
}

// Whether an end of either segment is within this distance of the other.
pub fn Segment.is_near(self, other: Segment, distance: F64) -> Bool {
  [other.from, other.to].any(end => @enters(Disc { center: end, radius: distance }))
    or [@from, @to].any(end => other.enters(Disc { center: end, radius: distance }))
}
