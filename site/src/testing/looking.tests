// Reads back what the page draws.
import shading { Camera2d, Vec2, vec2 }
import test_tabs { BrowserTab, TestColor, css, wait }
import ./browsing { pixels_for, whole_field }

// Waits, and then draws for a quarter of a second, which is one frame. The canvas keeps that
// picture, and the helpers below read it, until the next look.
pub fn look(tab: BrowserTab, after: Duration = 250ms) {
  wait(after)
  tab.set_gpu_drawing(true)
  wait(250ms)
  tab.set_gpu_drawing(false)
}

pub fn color_at(tab: BrowserTab, pixel: Vec2) -> TestColor {
  tab.color_at(css("canvas"), F64(pixel.x), F64(pixel.y))
}

pub fn colors_on(
  tab: BrowserTab,
  places: [Vec2],
  camera: Camera2d = whole_field,
) -> List<TestColor> {
  pixels_for(tab, places, camera).map(pixel => color_at(tab, pixel))
}

// The points of a square grid that reaches this far from its middle, row by row.
pub fn grid(middle: Vec2, reach: Int, spacing: Int) -> List<Vec2> {
  var points = List<Vec2>()
  for y in -reach..=reach by spacing {
    for x in -reach..=reach by spacing { points.push(middle + vec2(F32(x), F32(y))) }
  }

  points
}

// Looks afresh, and returns the colors over the square that reaches 72 pixels from this one.
pub fn picture_around(tab: BrowserTab, pixel: Vec2) -> List<TestColor> {
  look(tab)
  grid(pixel, 72, 9).map(point => color_at(tab, point))
}

// The same around a place, where in the usual window it reaches 24 cells.
pub fn picture(tab: BrowserTab, place: Vec2) -> List<TestColor> {
  picture_around(tab, browsing.pixel_for(tab, place))
}

// ## Colors

pub fn is_mound(seen: TestColor) -> Bool { seen.r > 110 and seen.r > seen.g > seen.b }

pub fn is_pink(seen: TestColor) -> Bool { seen.r > 230 and 100 < seen.g < 150 and seen.b > 180 }

pub fn is_green(seen: TestColor) -> Bool { seen.r < 190 and seen.g > 230 and seen.b < 90 }
