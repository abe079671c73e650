// Plain strokes that are quick enough for each frame, and don't tremble from one to the next.
import browser
import ./brush { Pigment, follow, font, letter }
import ./shapes { Point, box }

pub fn stroke(
  pen: CanvasRenderingContext2D,
  shape: [Point],
  width: F64 = 1.0,
  pigment: Pigment = :ink,
) {
  follow(pen, shape)
  pen.line_width = width
  pen.stroke_style = pigment.css()
  pen.stroke()
}

pub fn fill(pen: CanvasRenderingContext2D, shape: [Point], pigment: Pigment, opacity: F64 = 1.0) {
  follow(pen, shape)
  pen.fill_style = pigment.css(opacity: opacity)
  pen.fill()
}

// Words on a slip of paper.
pub fn label(pen: CanvasRenderingContext2D, text: Str, middle: Point, pigment: Pigment) {
  style = "italic 14px"
  pen.font = font(style)
  width = pen.measure_text(text).width + 12.0
  slip = box(middle.x - width / 2.0, middle.y - 9.0, width, 18)
  fill(pen, slip, :paper)
  stroke(pen, slip, width: 0.7, pigment: pigment)
  letter(pen, text, middle.moved(0, 4.5), style, pigment: pigment)
}
