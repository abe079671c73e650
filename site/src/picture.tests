// Reads the picture back from the canvas.
import test_tabs { BrowserTab, TestColor, css }
import ./art/camera { Camera, Screen, overview }
import ./art/shapes { Point }
import ./player { stand_back }
import ./rules/book { Chapter }

// A plate on the canvas, while all of it shows. A bay is 90 wide, and a story is 180 high.
pub type Picture { tab: BrowserTab, camera: Camera, screen: Screen }

pub fn Picture.new(tab: BrowserTab, chapter: Chapter) -> Picture {
  area = tab.bounding_box(css(".scene"))
  screen = Screen { width: area.width, height: area.height, pixel_ratio: 1 }
  Picture { tab, camera: overview(chapter.plate().building, screen), screen }
}

pub fn Picture.color(self, point: Point) -> TestColor {
  pixel = @camera.on_screen(point, @screen)
  @tab.color_at(css(".scene"), pixel.x, pixel.y)
}

// The rest are for Plate I, where both the lamplight and the crane are yellow.

pub fn color_at(tab: BrowserTab, x: F64, y: F64) -> TestColor {
  Picture(tab, :cottage).color(Point(x, y))
}

pub fn is_yellow(color: TestColor) -> Bool { color.g - color.b > 50 }
pub fn is_green(color: TestColor) -> Bool { color.g - color.r > 15 }
pub fn is_red(color: TestColor) -> Bool { color.r - color.g > 50 }
pub fn is_yellow_at(tab: BrowserTab, x: F64, y: F64) -> Bool { is_yellow(color_at(tab, x, y)) }
pub fn is_mr_oddie_lit(tab: BrowserTab) -> Bool { is_yellow_at(tab, 333, -104) }

pub fn shows_crane_at(tab: BrowserTab, floor: Int, pace: Int) -> Bool {
  is_yellow_at(tab, 22.0 + 18.0 * F64(pace), -56.0 - 180.0 * F64(floor))
}

// Stands back to look for the crane.
pub fn is_drawn_at(tab: BrowserTab, floor: Int, pace: Int) -> Bool {
  stand_back(tab)
  shows_crane_at(tab, floor, pace)
}
