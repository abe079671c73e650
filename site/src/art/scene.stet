// Puts each frame together, from back to front.
import browser
import ../rules/book { Chapter }
import ./backdrop
import ./brush { Pigment }
import ./camera { Camera, Screen }
import ./facade
import ./layout { plate_area }
import ../rules/play { Play }
import ./pose { Pose }
import ./specimen { Specimen }
import ./cargo { Cargo, hook_point }
import ./shapes { Point }
import ./sheet { Sheet, add_grain }

pub type Scene {
  pub readonly sharpness: F64,
  day: Sheet,
  evening: Sheet,
  building: Sheet,
  specimen: Specimen,
  cargo: Cargo,
}

pub fn Scene.new(chapter: Chapter, sharpness: F64) -> Scene {
  building = chapter.plate().building
  area = plate_area(building)
  Scene {
    sharpness,
    specimen: Specimen(sharpness * 1.5),
    cargo: Cargo(chapter.plate(), sharpness * 1.5),
    day: Sheet(area, 1, (edit brush) => {
      backdrop.paint_day(edit brush, building)
      add_grain(brush.pen, area)
    }),
    evening: Sheet(area, 1, (edit brush) => {
      backdrop.paint_evening(edit brush, building)
      add_grain(brush.pen, area)
    }),
    building: Sheet(area, sharpness, (edit brush) => {
      backdrop.paint_street(edit brush, building)
      facade.paint(edit brush, chapter)
      add_grain(brush.pen, area)
    }),
  }
}

pub fn Scene.draw(
  self,
  pen: CanvasRenderingContext2D,
  play: Play,
  pose: Pose,
  camera: Camera,
  screen: Screen,
) {
  pen.set_transform(screen.pixel_ratio, 0, 0, screen.pixel_ratio, 0, 0)
  pen.fill_style = Pigment.paper.css()
  pen.fill_rect(0, 0, screen.width, screen.height)
  origin = camera.on_screen(Point(0, 0), screen)
  pen.translate(origin.x, origin.y)
  pen.scale(camera.zoom, camera.zoom)
  @day.stamp(pen)
  @building.stamp(pen)
  hook = hook_point(play, pose)
  @cargo.draw_waiting(pen, play, hook, @specimen.umbrella)
  @specimen.draw(pen, pose, hook)
  @cargo.draw_carried(pen, play, pose, hook)
}
