// The outlines that a brush follows. As on a canvas, y grows downward.
import math { tau }
import random { Rng }

pub data Point { x: F64, y: F64 }

pub fn Point.new(x: F64, y: F64) -> Point { Point { x, y } }
pub fn Point.moved(self, dx: F64, dy: F64) -> Point { Point(@x + dx, @y + dy) }
pub fn Point.distance(self, other: Point) -> F64 { (other.x - @x).hypot(other.y - @y) }

pub fn Point.toward(self, other: Point, share: F64) -> Point {
  Point(mix(@x, other.x, share), mix(@y, other.y, share))
}

pub fn Point.turned(self, angle: F64) -> Point {
  Point(@x * angle.cos() - @y * angle.sin(), @x * angle.sin() + @y * angle.cos())
}

pub fn mix(from: F64, to: F64, share: F64) -> F64 { from + (to - from) * share }

// Goes smoothly from 0 to 1 as `value` goes from `from` to `to`.
pub fn ease(value: F64, from: F64 = 0.0, to: F64 = 1.0) -> F64 {
  share = ((value - from) / (to - from)).clamp(0.0, 1.0)
  share * share * (3.0 - 2.0 * share)
}

pub data Rect { x: F64, y: F64, width: F64, height: F64 }

pub fn Rect.new(x: F64, y: F64, width: F64, height: F64) -> Rect { Rect { x, y, width, height } }

pub fn Rect.at(self, across: F64, down: F64) -> Point {
  Point(@x + @width * across, @y + @height * down)
}

// The area that the two have in common.
pub fn Rect.overlap(self, other: Rect) -> F64 {
  across = min(@x + @width, other.x + other.width) - max(@x, other.x)
  down = min(@y + @height, other.y + other.height) - max(@y, other.y)
  max(across, 0.0) * max(down, 0.0)
}

pub fn bounds(shape: [Point]) -> Rect {
  var low = shape[0], high = shape[0]
  for point in shape {
    low = Point(min(low.x, point.x), min(low.y, point.y))
    high = Point(max(high.x, point.x), max(high.y, point.y))
  }

  Rect(low.x, low.y, high.x - low.x, high.y - low.y)
}

pub fn line(x1: F64, y1: F64, x2: F64, y2: F64) -> List<Point> { [Point(x1, y1), Point(x2, y2)] }

pub fn box(x: F64, y: F64, width: F64, height: F64) -> List<Point> {
  corner = Point(x, y)
  [corner, corner.moved(width, 0), corner.moved(width, height), corner.moved(0, height), corner]
}

pub fn oval(x: F64, y: F64, radius_x: F64, radius_y: F64) -> List<Point> {
  List.filled_by(25, i => {
    angle = tau * F64(i) / 24.0
    Point(x + radius_x * angle.cos(), y + radius_y * angle.sin())
  })
}

// Reads an SVG path that has only M, L, Q and Z, with spaces between its words. Each M begins
// another shape.
pub fn parse_path(path: Str) -> List<List<Point>> {
  path.split('M').list().filter(part => not part.is_blank()).map(parse_shape)
}

fn parse_shape(text: Str) -> List<Point> {
  var shape = List<Point>(), numbers = List<F64>(), is_curve = false
  for word in text.trim().split(' ') {
    match word {
      "L" | "Q" => is_curve = word == "Q"
      "Z" => shape.push(shape[0])
      else => numbers.push(word.to_float() else panic("a path has an unknown word"))
    }

    match numbers {
      [x, y] if not is_curve => shape.push(Point(x, y))
      [bend_x, bend_y, x, y] =>
        shape.append(curve(shape[shape.size - 1], Point(bend_x, bend_y), Point(x, y)))
      else => continue
    }

    numbers.clear()
  }

  shape
}

fn curve(from: Point, bend: Point, to: Point) -> List<Point> {
  List.filled_by(8, i => {
    share = F64(i + 1) / 8.0
    from.toward(bend, share).toward(bend.toward(to, share), share)
  })
}

// The shape as a hand would draw it, with a point at least every `spacing` that strays by up to
// `tremor`.
pub fn by_hand(shape: [Point], spacing: F64, tremor: F64, edit rng: Rng) -> List<Point> {
  var drawn: List<Point> = [shape[0]], stray = Point(0, 0)
  for i in 1..shape.size {
    length = shape[i - 1].distance(shape[i])
    pieces = (length / spacing).ceil().to_int_clamped(1, 1000)
    for piece in 1..=pieces {
      pull = Point(tremor * (2.0 * rng.float() - 1.0), tremor * (2.0 * rng.float() - 1.0))
      stray = stray.toward(pull, 0.5 * min(length / spacing, 1.0))
      drawn.push(shape[i - 1].toward(shape[i], F64(piece) / F64(pieces)).moved(stray.x, stray.y))
    }
  }

  drawn
}
