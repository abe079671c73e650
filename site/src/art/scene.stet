// Puts each frame together.
import browser
import ../rules/book { Chapter }
import ../rules/play { Play }
import ./backdrop
import ./brush { Brush }
import ./camera { Camera, Screen }
import ./cargo { Cargo, hook_point }
import ./facade
import ./homes { Homes }
import ./lamps { Lamps }
import ./layout { plate_area }
import ./names
import ./pose { Pose }
import ./quick { fill }
import ./scaffolding { Scaffolding }
import ./shapes { Point, Rect, box }
import ./sheet { Sheet, add_grain }
import ./specimen { Specimen }

pub type Scene {
  pub readonly sharpness: F64,
  day: Sheet,
  evening: Sheet,
  building: Sheet,
  specimen: Specimen,
  cargo: Cargo,
  homes: Homes,
  scaffolding: Scaffolding,
}

pub fn Scene.new(chapter: Chapter, sharpness: F64) -> Scene {
  plate = chapter.plate()
  area = plate_area(plate.building)
  Scene {
    sharpness,
    day: grainy_sheet(area, 1, (edit it) => backdrop.paint_day(edit it, plate.building)),
    evening: grainy_sheet(area, 1, (edit it) => backdrop.paint_evening(edit it, plate.building)),
    building: grainy_sheet(area, sharpness, (edit it) => {
      backdrop.paint_street(edit it, plate.building)
      facade.paint(edit it, chapter)
    }),
    specimen: Specimen(sharpness * 1.25),
    cargo: Cargo(plate, sharpness * 1.25),
    homes: Homes(sharpness),
    scaffolding: Scaffolding(sharpness),
  }
}

fn grainy_sheet(area: Rect, sharpness: F64, paint: fn(edit Brush)) -> Sheet {
  Sheet(area, sharpness, (edit it) => {
    paint(edit it)
    add_grain(it.pen, area)
  })
}

pub fn Scene.draw(
  self,
  pen: CanvasRenderingContext2D,
  play: Play,
  pose: Pose,
  lamps: Lamps,
  camera: Camera,
  screen: Screen,
) {
  begin_frame(pen, camera, screen)
  @draw_setting(pen, plate_area(play.game.plate.building), lamps.dusk())
  @homes.draw(pen, play.game, lamps, @cargo.pictures, pose.age)
  @scaffolding.draw(pen, play.game.plate.building)

  hook = hook_point(play, pose)
  @cargo.draw_waiting(pen, play, hook, @specimen.umbrella)
  @specimen.draw(pen, pose, hook)
  @cargo.draw_carried(pen, play, pose, hook)
  names.draw(pen, play.game, pose, camera, screen)
}

fn begin_frame(pen: CanvasRenderingContext2D, camera: Camera, screen: Screen) {
  pen.set_transform(screen.pixel_ratio, 0, 0, screen.pixel_ratio, 0, 0)
  pen.clear_rect(0, 0, screen.width, screen.height)
  pen.line_join = :round
  pen.image_smoothing_quality = :medium
  origin = camera.on_screen(Point(0, 0), screen)
  pen.translate(origin.x, origin.y)
  pen.scale(camera.zoom, camera.zoom)
}

// The building goes first, so that dusk can be glazed over it alone. The sky is slipped in behind.
fn Scene.draw_setting(self, pen: CanvasRenderingContext2D, area: Rect, dusk: F64) {
  pen.save()
  @building.stamp(pen)
  pen.global_composite_operation = :source_atop
  fill(pen, box(area.x, area.y, area.width, area.height), :indigo, opacity: 0.34 * dusk)
  pen.global_composite_operation = :destination_over
  @evening.stamp(pen, opacity: 0.9 * dusk)
  @day.stamp(pen)
  pen.restore()
}
