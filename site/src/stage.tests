import test_tabs { BrowserTab, TestColor, wait }
import ./art/shapes { Point }
import ./picture {
  Picture, color_at, is_drawn_at, is_green, is_mr_oddie_lit, is_yellow, is_yellow_at,
  shows_crane_at,
}
import ./player {
  deliver_the_bathtub, go_on, lift_the_bathtub, open_game, slide_to, stand_back, wait_for,
}

with test_tabs

fn is_dark(it: TestColor) -> Bool { it.r < 190 }

test "a ledge is painted just where the crane can stand" {
  tab = open_game()
  for (y, plan) in [(-532.0, "=====.."), (-352.0, "...===="), (-172.0, "======.")] {
    painted = List.filled_by(7, bay => if is_dark(color_at(tab, F64(bay) * 90.0 + 45.0, y)) {
      "="
    } else {
      "."
    })

    expect painted.join("") == plan
  }
}

test "the bathtub leaves the street for its window, which lights while the others stay dark" {
  set_time_limit(120s)
  tab = open_game()
  expect is_green(color_at(tab, 135, -18)) and not is_mr_oddie_lit(tab)
  deliver_the_bathtub(tab)
  wait(1s)
  stand_back(tab)
  expect not is_green(color_at(tab, 135, -18)) and is_green(color_at(tab, 325, -77))
  expect is_mr_oddie_lit(tab)
  expect not is_yellow_at(tab, 480, -277) and not is_yellow_at(tab, 210, -457)
}

test "the crane is drawn a floor higher once it has risen" {
  set_time_limit(120s)
  tab = open_game()
  expect shows_crane_at(tab, 0, 0) and not shows_crane_at(tab, 1, 0)
  lift_the_bathtub(tab)
  slide_to(tab, 3)
  wait(3s)
  expect is_drawn_at(tab, 1, 0) and not shows_crane_at(tab, 0, 0)
}

fn has_pencil_line_down(tab: BrowserTab, x: F64) -> Bool {
  List.filled_by(12, i => color_at(tab, x, F64(i) - 230.0)).any(it => it.r - it.g > 90)
}

test "the way is penciled in only when it's asked for" {
  set_time_limit(120s)
  tab = open_game()
  lift_the_bathtub(tab)
  slide_to(tab, 3)
  wait(3s)
  stand_back(tab)
  expect not has_pencil_line_down(tab, 315)
  tab.click("Show the way")
  wait(300ms)
  expect has_pencil_line_down(tab, 315) and not has_pencil_line_down(tab, 225)
}

test "the crane's own plumb line hangs toward its heavier tail" {
  tab = open_game()
  wait(1s)
  expect is_yellow_at(tab, -54.5, -88.5) and not is_yellow_at(tab, -17, -90.5)
}

// Looks along an arc for the bob of a crane in the street, whose arm dips by `tilt`, and returns
// its angle from the mark. Both are in degrees.
fn bob_degrees(picture: Picture, mast_x: F64, tilt: F64) -> F64 {
  found = List.filled_by(51, i => 2.0 * F64(i - 25)).filter(degrees => {
    on_tail = Point(0, 34).turned(-degrees.to_radians()).moved(-46, 0)
    it = picture.color(on_tail.turned(tilt.to_radians()).moved(mast_x, -120))
    it.r - it.b > 100 and is_yellow(it)
  })

  expect not found.is_empty()
  found.sum() / F64(found.size)
}

fn expect_bob_at(tab: BrowserTab, mast_x: F64, poses: [(Int, F64, F64)]) {
  for (notch, tilt, degrees) in poses {
    slide_to(tab, notch)
    wait(750ms)
    stand_back(tab)
    expect (bob_degrees(Picture(tab, :cottage), mast_x, tilt) - degrees).abs() < 3.0
  }
}

// The post at each end of the street holds the crane still while it's measured.
test "the crane's own bob hangs at the same angles as the one under the plate" {
  set_time_limit(180s)
  tab = open_game()
  expect_bob_at(tab, 9, [(1, -2.9, -39.0), (8, -2.3, -22.6)])
  tab.press("space")
  wait_for(tab, "It takes up the bathtub")
  go_on(tab)
  wait(9s)
  expect_bob_at(tab, 613, [(3, 0.0, 0.0), (4, 0.9, 9.3), (5, 1.7, 16.4), (14, 2.9, 40.1)])
}
