// Lines and polygons. As in SVG, y grows downward, so angles turn clockwise from the right.

const degree = 3.141592653589793 / 180.0
const degrees_per_segment = 6
const segments_per_curve = 24

// The outside of a corner is rounded if it turns by more degrees than this.
const sharpest_miter = 25.0

pub data Point { x: F64, y: F64 }

pub type Step =
  | to(x: Int, y: Int)
  // Part of an ellipse round (x, y), between two angles in degrees.
  | arc(x: Int, y: Int, across: Int, down: Int, from: Int, until: Int)
  // A cubic Bézier curve from the last point, with two control points.
  | curve(x1: Int, y1: Int, x2: Int, y2: Int, x: Int, y: Int)

pub fn point(x: Int, y: Int) -> Point { Point { x: F64(x), y: F64(y) } }

pub fn Point.plus(self, other: Point) -> Point { Point { x: @x + other.x, y: @y + other.y } }
pub fn Point.minus(self, other: Point) -> Point { Point { x: @x - other.x, y: @y - other.y } }
pub fn Point.times(self, factor: F64) -> Point { Point { x: @x * factor, y: @y * factor } }

fn Point.toward(self, other: Point, share: F64) -> Point { @plus(other.minus(self).times(share)) }

// Follows the steps, with short straight lines in place of each bend.
pub fn follow(steps: [Step]) -> List<Point> {
  var points = List<Point>()
  for step in steps {
    match step {
      :to(x, y) => go_to(edit points, point(x, y))
      :arc(x, y, across, down, from, until) => {
        segments = (until - from).abs().ceil_div(degrees_per_segment)
        for done in 0..=segments {
          angle = (F64(from) + F64((until - from) * done) / F64(segments)) * degree
          offset = Point { x: F64(across) * angle.cos(), y: F64(down) * angle.sin() }
          go_to(edit points, point(x, y).plus(offset))
        }
      }
      :curve(x1, y1, x2, y2, x, y) => {
        start = points.last() else panic("a curve goes on from a point")
        for done in 1..=segments_per_curve {
          share = F64(done) / F64(segments_per_curve)
          go_to(edit points, on_curve(start, point(x1, y1), point(x2, y2), point(x, y), share))
        }
      }
    }
  }

  points
}

// One step often begins where the last ended, and a line of no length would have no direction.
fn go_to(edit points: List<Point>, next: Point) {
  if points.last() is some(last) and (last.x - next.x).hypot(last.y - next.y) < 0.001 { return }
  points.push(next)
}

fn on_curve(a: Point, b: Point, c: Point, d: Point, share: F64) -> Point {
  middle = b.toward(c, share)
  early = a.toward(b, share).toward(middle, share)
  late = middle.toward(c.toward(d, share), share)
  early.toward(late, share)
}

// A point is inside a polygon if a line from it to the right crosses an odd number of sides.
pub fn encloses(polygon: [Point], spot: Point) -> Bool {
  var is_inside = false
  for at, a in polygon {
    b = polygon[(at + 1) % polygon.size]
    if (a.y > spot.y) == (b.y > spot.y) { continue }
    if spot.x < crossing(a, b, spot.y).x { is_inside = not is_inside }
  }

  is_inside
}

// Where the line through two points reaches a height.
pub fn crossing(a: Point, b: Point, y: F64) -> Point { a.toward(b, (y - a.y) / (b.y - a.y)) }

// The `d` attribute of an SVG path.
pub fn path_of(polygon: [Point]) -> Text {
  corners = polygon.map(corner => "{corner.x.to_fixed(2)} {corner.y.to_fixed(2)}")
  "M{corners.join("L")}Z"
}

// The edge of the mark that a round pen leaves along a line. It goes out along one side and back
// along the other, so each end of the line is just a corner that turns all the way round.
pub fn outline(line: [Point], radius: F64) -> List<Point> {
  require line.size >= 2

  lap = line.list() + line[1..line.size - 1].reversed()
  var edge = List<Point>()
  for at, corner in lap {
    arriving = heading(lap[(at + lap.size - 1) % lap.size], corner)
    leaving = heading(corner, lap[(at + 1) % lap.size])
    is_end = at == 0 or at == line.size - 1
    turn = if is_end { 180.0 } else { (leaving - arriving + 540.0) % 360.0 - 180.0 }
    side = arriving - 90.0
    if turn < sharpest_miter {
      edge.push(corner.moved(side + turn / 2.0, radius / (turn / 2.0 * degree).cos()))
    } else {
      for step in 0..=10 {
        edge.push(corner.moved(side + turn * F64(step) / 10.0, radius))
      }
    }
  }

  edge
}

fn heading(from: Point, to: Point) -> F64 { (to.y - from.y).atan2(to.x - from.x) / degree }

fn Point.moved(self, degrees: F64, distance: F64) -> Point {
  @plus(Point { x: (degrees * degree).cos(), y: (degrees * degree).sin() }.times(distance))
}
