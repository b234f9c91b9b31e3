// The things that a plan is made of, and what they mean, a pixel at a time. The spec functions here
// are never run. They are what the sweeps in the other modules are proved to work out.

// These limits keep an area within an Int, and an area times a duration within an i128.
pub const max_coordinate = 1_000_000_000
pub const max_seconds = 10_000_000

pub type Coordinate = Int where -max_coordinate <= it <= max_coordinate

// Times are whole milliseconds, so that equal totals are exactly equal.
pub type Millis = Int where 1 <= it <= max_seconds * 1000

// How people write a time. Its `units` are milliseconds.
pub type Seconds = Decimal(3)

// Has the pixels in `left..right` and `bottom..top`.
pub data Rect { left: Coordinate, bottom: Coordinate, right: Coordinate, top: Coordinate }
  where left < right and bottom < top

// The code and the claims both use these three, so each is tied to the pixels that it counts.
pub fn Rect.width(self) -> Int {
  claim result == range_list(@left, @right).size

  @right - @left
}

pub fn Rect.height(self) -> Int {
  claim result == range_list(@bottom, @top).size

  @top - @bottom
}

pub fn Rect.area(self) -> Int {
  claim result == range_list(@left, @right).size * range_list(@bottom, @top).size

  @width() * @height()
}

pub fn Rect.overlaps(self, other: Rect) -> Bool {
  // They overlap just if they share a pixel.
  claim result == any x in @left..@right {
    any y in @bottom..@top { other.has(x, y) }
  }

  prove if @left < other.right
      and other.left < @right
      and @bottom < other.top
      and other.bottom < @top {
    other.has(max(@left, other.left), max(@bottom, other.bottom))
  }

  @left < other.right and other.left < @right and @bottom < other.top and other.bottom < @top
}

pub spec fn Rect.has(self, x: Int, y: Int) -> Bool { @left <= x < @right and @bottom <= y < @top }

pub spec fn Rect.is_within(self, outer: Rect) -> Bool {
  outer.left <= @left and @right <= outer.right and outer.bottom <= @bottom and @top <= outer.top
}

// Sensors and defects are both in the camera's coordinates.
pub data Camera { sensors: List<Rect>, defects: List<Rect> }

pub spec fn Camera.is_live(self, x: Int, y: Int) -> Bool {
  (any sensor in @sensors { sensor.has(x, y) })
    and not (any defect in @defects { defect.has(x, y) })
}

// How many of the camera's pixels are live. No rectangle reaches beyond `max_coordinate`.
pub spec fn Camera.live_area(self) -> Int {
  range_list(-max_coordinate, max_coordinate).sum(x => @live_in_column(x))
}

pub spec fn Camera.live_in_column(self, x: Int) -> Int {
  range_list(-max_coordinate, max_coordinate).sum(y => if @is_live(x, y) { 1 } else { 0 })
}

// With this shift, the camera's pixel (x, y) looks at the sky's pixel (x + dx, y + dy).
pub data Exposure { dx: Coordinate, dy: Coordinate, duration: Millis }

// Both axes move at once, so the one with further to go sets the distance between two shifts.
pub fn Exposure.distance_to(self, other: Exposure) -> Int {
  max((other.dx - @dx).abs(), (other.dy - @dy).abs())
}

// The aim is to give each pixel of the target a total exposure of at least `depth`.
pub data Survey { camera: Camera, target: Rect, depth: Millis }

// The total exposure of one pixel of the sky.
pub spec fn Survey.total_at(self, exposures: [Exposure], x: Int, y: Int) -> Int {
  claim result >= 0

  exposures.sum(exposure => if @camera.is_live(x - exposure.dx, y - exposure.dy) {
    exposure.duration
  } else {
    0
  })
}

// How many of the target's pixels have exactly this total.
pub spec fn Survey.area_with(self, exposures: [Exposure], total: Int) -> Int {
  range_list(@target.left, @target.right)
    .sum(
      x => range_list(@target.bottom, @target.top)
        .sum(y => if @total_at(exposures, x, y) == total { 1 } else { 0 })
    )
}

pub spec fn Survey.is_deep_enough(self, exposures: [Exposure]) -> Bool {
  every x in @target.left..@target.right {
    every y in @target.bottom..@target.top { @total_at(exposures, x, y) >= @depth }
  }
}

// How many of the target's pixels are below the depth.
pub spec fn Survey.thin_area(self, exposures: [Exposure]) -> Int {
  range_list(@target.left, @target.right).sum(x => @thin_in_column(exposures, x))
}

pub spec fn Survey.thin_in_column(self, exposures: [Exposure], x: Int) -> Int {
  range_list(@target.bottom, @target.top)
    .sum(y => if @total_at(exposures, x, y) < @depth { 1 } else { 0 })
}

// How many of the target's pixels have reached the depth.
pub spec fn Survey.deep_area(self, exposures: [Exposure]) -> Int {
  range_list(@target.left, @target.right).sum(x => @deep_in_column(exposures, x))
}

pub spec fn Survey.deep_in_column(self, exposures: [Exposure], x: Int) -> Int {
  range_list(@target.bottom, @target.top)
    .sum(y => if @total_at(exposures, x, y) >= @depth { 1 } else { 0 })
}

// The time that the target's pixels still lack, added up, in pixel-milliseconds.
pub spec fn Survey.shortfall(self, exposures: [Exposure]) -> Int {
  range_list(@target.left, @target.right).sum(x => @column_shortfall(exposures, x))
}

pub spec fn Survey.column_shortfall(self, exposures: [Exposure], x: Int) -> Int {
  range_list(@target.bottom, @target.top).sum(y => max(@depth - @total_at(exposures, x, y), 0))
}

// How much of the shortfall one more exposure would remove.
pub spec fn Survey.gain(self, exposures: [Exposure], next: Exposure) -> Int {
  @shortfall(exposures) - @shortfall(exposures + [next])
}
