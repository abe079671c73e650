// A picture that's painted once, off the screen, and stamped on each frame.
import browser
import ./brush { Brush }
import ./shapes { Rect }

pub type Sheet { canvas: HTMLCanvasElement, area: Rect }

// `sharpness` is how many pixels the sheet has for each unit of `area`.
pub fn Sheet.new(area: Rect, sharpness: F64, paint: fn(edit Brush)) -> Sheet {
  canvas = document.create_element("canvas")
  canvas.width = (area.width * sharpness).ceil()
  canvas.height = (area.height * sharpness).ceil()
  pen = canvas.get_context("2d") else panic("a new canvas has no 2D context")
  pen.scale(sharpness, sharpness)
  pen.translate(-area.x, -area.y)
  pen.line_join = :round
  var brush = Brush(pen)
  paint(edit brush)
  Sheet { canvas, area }
}

pub fn Sheet.stamp(
  self,
  pen: CanvasRenderingContext2D,
  x: F64 = 0.0,
  y: F64 = 0.0,
  angle: F64 = 0.0,
  size: F64 = 1.0,
  opacity: F64 = 1.0,
) {
  if opacity <= 0.0 { return }
  pen.save()
  pen.translate(x, y)
  pen.rotate(angle)
  pen.scale(size, size)
  pen.global_alpha = opacity
  pen.draw_image(@canvas, @area.x, @area.y, @area.width, @area.height)
  pen.restore()
}

// Lets the paper's tooth show through whatever has been painted in an area.
pub fn add_grain(pen: CanvasRenderingContext2D, area: Rect) {
  tile = Sheet(Rect(0, 0, 180, 180), 1, paint_grain)
  pattern = pen.create_pattern(tile.canvas, "repeat") else return
  pen.save()
  pen.global_composite_operation = :source_atop
  pen.fill_style = pattern
  pen.fill_rect(area.x, area.y, area.width, area.height)
  pen.restore()
}

fn paint_grain(edit brush: Brush) {
  brush.pen.fill_style = "rgb(255 251 240 / 0.13)"
  for _ in 0..5000 {
    (x, y, size) = (brush.between(-1, 180), brush.between(-1, 180), brush.between(0.8, 2.2))
    brush.pen.fill_rect(x, y, size, size)
  }
}
