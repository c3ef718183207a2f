// Spots and paths on the page.

pub data Spot { x: F64, y: F64 }

pub fn Spot.distance_to(self, other: Spot) -> F64 { (other.x - @x).hypot(other.y - @y) }

pub fn Spot.degrees_to(self, other: Spot) -> F64 { (other.y - @y).atan2(other.x - @x).to_degrees() }

// Returns the spot that's this part of the way to `other`.
pub fn Spot.toward(self, other: Spot, part: F64) -> Spot {
  Spot { x: @x + part * (other.x - @x), y: @y + part * (other.y - @y) }
}

pub fn path_length(path: [Spot]) -> F64 {
  var length = 0.0
  for i in 1..path.size { length += path[i - 1].distance_to(path[i]) }
  length
}

// Returns the spot that's this far along the path, or its end if the path is shorter.
pub fn spot_along(path: [Spot], distance: F64) -> Spot {
  var remaining = distance
  for i in 1..path.size {
    length = path[i - 1].distance_to(path[i])
    if remaining < length { return path[i - 1].toward(path[i], remaining / length) }
    remaining -= length
  }

  path[path.size - 1]
}

// Returns the path as far as this distance along it.
pub fn first_stretch(path: [Spot], distance: F64) -> List<Spot> {
  var passed = 1, length = 0.0
  while passed < path.size {
    length += path[passed - 1].distance_to(path[passed])
    if length >= distance { break }
    passed += 1
  }

  path[..passed] + [spot_along(path, distance)]
}

pub data Segment { from: Spot, to: Spot }

// Returns how near this comes to the path, which is 0 if they cross.
pub fn Segment.clearance(self, path: [Spot]) -> F64 {
  var least = @distance_to(path[0])
  for i in 1..path.size {
    other = Segment { from: path[i - 1], to: path[i] }
    if @separates(other) and other.separates(self) { return 0.0 }
    least = min(least, @distance_to(other.to))
    least = min(least, min(other.distance_to(@from), other.distance_to(@to)))
  }

  least
}

fn Segment.distance_to(self, spot: Spot) -> F64 {
  if @from == @to { return spot.distance_to(@from) }
  (run, rise) = (@to.x - @from.x, @to.y - @from.y)
  part = ((spot.x - @from.x) * run + (spot.y - @from.y) * rise) / (run * run + rise * rise)
  spot.distance_to(@from.toward(@to, part.clamp(0.0, 1.0)))
}

// Whether the other's ends are on opposite sides of the line through this one.
fn Segment.separates(self, other: Segment) -> Bool { @side(other.from) * @side(other.to) < 0.0 }

fn Segment.side(self, spot: Spot) -> F64 {
  (@to.x - @from.x) * (spot.y - @from.y) - (@to.y - @from.y) * (spot.x - @from.x)
}
