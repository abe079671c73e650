// Reads the picture back from the canvas.
import test_tabs { BrowserTab, TestColor, css }
import ./art/camera { Camera, Screen, overview }
import ./art/shapes { Point }
import ./rules/book { Chapter }

// A plate on the canvas, while all of it shows. A bay is 90 wide, and a story is 180 high.
pub type Picture { tab: BrowserTab, camera: Camera, screen: Screen }

pub fn Picture.new(tab: BrowserTab, chapter: Chapter) -> Picture {
  area = tab.bounding_box(css(".scene"))
  screen = Screen { width: area.width, height: area.height, pixel_ratio: 1 }
  Picture { tab, camera: overview(chapter.plate().building, screen), screen }
}

pub fn Picture.color(self, point: Point) -> TestColor {
  pixel = @camera.on_screen(point, @screen)
  @tab.color_at(css(".scene"), pixel.x, pixel.y)
}

// This is for Plate I, where both the lamplight and the crane are yellow.
pub fn is_yellow_at(tab: BrowserTab, x: F64, y: F64) -> Bool {
  color = Picture(tab, :cottage).color(Point(x, y))
  color.g - color.b > 50
}
