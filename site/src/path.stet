// Lines through lists of points, for things to be drawn along or to travel along.
import ./point { Point }

// A smooth curve from `start` to `end` that leans toward `pull`.
pub fn curve(start: Point, pull: Point, end: Point) -> List<Point> {
  List.filled_by(13, i => {
    share = F64(i) / 12.0
    start.mixed_with(pull, share).mixed_with(pull.mixed_with(end, share), share)
  })
}

pub fn length_of(path: [Point]) -> F64 {
  var length = 0.0
  for i in 1..path.size { length += path[i - 1].distance_to(path[i]) }
  length
}

// The start of the path, as far as `distance`.
pub fn first_part(path: [Point], distance: F64) -> List<Point> {
  var part: List<Point> = [path[0]], left = max(distance, 0.0)
  for i in 1..path.size {
    step = path[i - 1].distance_to(path[i])
    if step > left {
      part.push(path[i - 1].mixed_with(path[i], left / step))
      return part
    }

    part.push(path[i])
    left -= step
  }

  part
}

// The point at this distance along the path, or the nearer end if the distance is off it.
pub fn point_along(path: [Point], distance: F64) -> Point {
  part = first_part(path, distance)
  part[part.size - 1]
}

// Points along the path, at each multiple of `gap`.
pub fn spaced_along(path: [Point], gap: F64) -> List<Point> {
  var points: List<Point> = [path[0]], next = gap
  for i in 1..path.size {
    step = path[i - 1].distance_to(path[i])
    while next <= step {
      points.push(path[i - 1].mixed_with(path[i], next / step))
      next += gap
    }

    next -= step
  }

  points
}
