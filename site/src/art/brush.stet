// Ink and watercolor. These strokes are slow, so they're painted once, on sheets.
import browser
import random { Rng }
import ./pigments { Pigment }
import ./quick { fill, follow }
import ./shapes { Point, Rect, bounds, by_hand, line, mix, oval, parse_path }

pub type Brush { pub readonly pen: CanvasRenderingContext2D, rng: Rng }

// The seed is fixed, so that a picture comes out the same each time it's painted.
pub fn Brush.new(pen: CanvasRenderingContext2D) -> Brush { Brush { pen, rng: random.new(7) } }

pub fn Brush.between(edit self, low: F64, high: F64) -> F64 { mix(low, high, @rng.float()) }
pub fn Brush.chance(edit self, probability: F64) -> Bool { @rng.chance(probability) }

// Paints something with its origin moved to x and y.
pub fn Brush.at(edit self, x: F64, y: F64, paint: fn(edit Brush)) {
  @pen.save()
  @pen.translate(x, y)
  paint(edit self)
  @pen.restore()
}

// A nib's line swells and thins, so it's filled as a ribbon and not stroked.
pub fn Brush.ink(
  edit self,
  shape: [Point],
  width: F64 = 1.0,
  pigment: Pigment = :ink,
  opacity: F64 = 0.9,
) {
  points = by_hand(shape, 6, 0.6, edit @rng)
  var left = List<Point>(), right = List<Point>(), pressure = 1.0
  for i, point in points {
    (before, after) = (points[max(i - 1, 0)], points[min(i + 1, points.size - 1)])
    pressure = mix(pressure, @between(0.4, 1.6), 0.4)
    reach = 0.5 * width * pressure / max(before.distance(after), 0.01)
    (dx, dy) = ((before.y - after.y) * reach, (after.x - before.x) * reach)
    left.push(point.moved(dx, dy))
    right.push(point.moved(-dx, -dy))
  }

  fill(@pen, left + right.reversed(), pigment, opacity: opacity)
}

// A wash is three thin glazes that don't quite agree. Each dries darker at its edge.
pub fn Brush.wash(
  edit self,
  shape: [Point],
  pigment: Pigment,
  strength: F64 = 0.7,
  bleed: F64 = 1.8,
) {
  for _ in 0..3 {
    glaze = by_hand(shape, 4.0 + bleed, bleed, edit @rng)
    fill(@pen, glaze, pigment, opacity: strength * 0.3)
    @pen.stroke_style = pigment.css(opacity: strength * 0.25)
    @pen.line_width = 0.9
    @pen.stroke()
  }

  @pen.save()
  @pen.clip()
  @mottle(shape, pigment, strength)
  @pen.restore()
}

fn Brush.mottle(edit self, shape: [Point], pigment: Pigment, strength: F64) {
  area = bounds(shape)
  size = (area.width * area.height).sqrt()
  for _ in 0..(size / 12.0).to_int_clamped(2, 60) {
    center = area.at(@rng.float(), @rng.float())
    radius = 1.0 + min(size, 300.0) * @between(0.2, 0.6)
    drop: Pigment = if @chance(0.6) { pigment } else { :paper }
    @bloom(center, radius, drop, strength * 0.5)
  }
}

// The faint tide marks that are left where a large wash has dried unevenly.
pub fn Brush.puddles(edit self, area: Rect, pigment: Pigment) {
  for _ in 0..(area.width * area.height / 14000.0).to_int_clamped() {
    (radius_x, radius_y) = (@between(30, 90), @between(16, 44))
    x = area.x + @between(radius_x, area.width - radius_x)
    y = area.y + @between(radius_y, area.height - radius_y)
    is_lifted = @chance(0.4)
    @wash(
      oval(x, y, radius_x, radius_y),
      if is_lifted { :paper } else { pigment },
      strength: if is_lifted { 0.16 } else { 0.055 },
      bleed: 16,
    )
  }
}

// A drop of color on wet paper.
pub fn Brush.bloom(self, center: Point, radius: F64, pigment: Pigment, opacity: F64) {
  fade = @pen.create_radial_gradient(center.x, center.y, 0, center.x, center.y, radius)
  fade.add_color_stop(0, pigment.css(opacity: opacity))
  fade.add_color_stop(1, pigment.css(opacity: 0))
  @pen.fill_style = fade
  @pen.fill_rect(center.x - radius, center.y - radius, 2.0 * radius, 2.0 * radius)
}

// Something that hides what's behind it: bare paper, then a wash, then its outline.
pub fn Brush.solid(
  edit self,
  shape: [Point],
  pigment: Pigment,
  strength: F64 = 0.85,
  outline: F64 = 1.0,
) {
  fill(@pen, shape, :paper)
  @wash(shape, pigment, strength: strength)
  @ink(shape, width: outline)
}

pub fn Brush.hatch(edit self, shape: [Point], spacing: F64 = 3.5, opacity: F64 = 0.5) {
  area = bounds(shape)
  @pen.save()
  follow(@pen, shape)
  @pen.clip()
  var x = area.x
  while x < area.x + area.width + area.height {
    @ink(line(x, area.y, x - area.height, area.y + area.height), width: 0.45, opacity: opacity)
    x += spacing * @between(0.8, 1.2)
  }

  @pen.restore()
}

// These three do the same for each shape in a path.
pub fn Brush.lines(edit self, path: Str, width: F64 = 0.8, pigment: Pigment = :ink) {
  for shape in parse_path(path) { @ink(shape, width: width, pigment: pigment) }
}

pub fn Brush.washes(edit self, path: Str, pigment: Pigment, strength: F64 = 0.7) {
  for shape in parse_path(path) { @wash(shape, pigment, strength: strength) }
}

pub fn Brush.solids(edit self, path: Str, pigment: Pigment, strength: F64 = 0.85) {
  for shape in parse_path(path) { @solid(shape, pigment, strength: strength) }
}

pub fn letter(
  pen: CanvasRenderingContext2D,
  text: Str,
  middle: Point,
  style: Str,
  pigment: Pigment = :ink,
) {
  pen.font = font(style)
  pen.text_align = :center
  pen.fill_style = pigment.css()
  pen.fill_text(text, middle.x, middle.y)
}

pub fn font(style: Str) -> Text {
  "{style} 'Iowan Old Style', 'Palatino Linotype', Palatino, Georgia, 'Liberation Serif', serif"
}
