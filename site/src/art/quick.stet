// Plain strokes that are quick enough for each frame, and don't tremble from one to the next.
import browser
import ./pigments { Pigment }
import ./shapes { Point }

pub fn stroke(
  pen: CanvasRenderingContext2D,
  shape: [Point],
  width: F64 = 1.0,
  pigment: Pigment = :ink,
) {
  follow(pen, shape)
  pen.line_width = width
  pen.stroke_style = pigment.css()
  pen.stroke()
}

pub fn fill(pen: CanvasRenderingContext2D, shape: [Point], pigment: Pigment, opacity: F64 = 1.0) {
  follow(pen, shape)
  pen.fill_style = pigment.css(opacity: opacity)
  pen.fill()
}

pub fn follow(pen: CanvasRenderingContext2D, shape: [Point]) {
  pen.begin_path()
  for point in shape { pen.line_to(point.x, point.y) }
}
