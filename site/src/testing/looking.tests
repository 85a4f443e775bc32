// Reads back what the page draws.
import shading { Camera2d, Vec2, vec2 }
import test_tabs { BrowserTab, TestColor, css, wait }
import ../world { World }
import ./browsing { pixels_for, whole_field }

// Waits, and then draws for a quarter of a second, which is one frame. The canvas keeps that
// picture, and the helpers below read it, until the next look.
pub fn look(tab: BrowserTab, after: Duration = 250ms) {
  wait(after)
  tab.set_gpu_drawing(true)
  wait(250ms)
  tab.set_gpu_drawing(false)
}

pub fn color_at(tab: BrowserTab, pixel: Vec2) -> TestColor {
  tab.color_at(css("canvas"), F64(pixel.x), F64(pixel.y))
}

pub fn colors_on(
  tab: BrowserTab,
  places: [Vec2],
  camera: Camera2d = whole_field,
) -> List<TestColor> {
  pixels_for(tab, places, camera).map(pixel => color_at(tab, pixel))
}

// The points of a square grid that reaches this far from its middle, row by row.
pub fn grid(middle: Vec2, reach: Int, spacing: Int) -> List<Vec2> {
  var points = List<Vec2>()
  for y in -reach..=reach by spacing {
    for x in -reach..=reach by spacing { points.push(middle + vec2(F32(x), F32(y))) }
  }

  points
}

// Looks afresh, and returns the colors over the square that reaches 72 pixels from this one.
pub fn picture_around(tab: BrowserTab, pixel: Vec2) -> List<TestColor> {
  look(tab)
  grid(pixel, 72, 9).map(point => color_at(tab, point))
}

// The same around a place, where in the usual window it reaches 24 cells.
pub fn picture(tab: BrowserTab, place: Vec2) -> List<TestColor> {
  picture_around(tab, browsing.pixel_for(tab, place))
}

// Looks afresh, and returns the colors along the first 400 pixels of the row that's 240 down.
pub fn middle_line(tab: BrowserTab) -> List<TestColor> {
  look(tab)
  List.filled_by(200, k => color_at(tab, vec2(F32(k * 2), 240)))
}

// ## What the last look showed

// Whether such a color is anywhere in the square that reaches this many cells from a place.
pub fn shows(tab: BrowserTab, around: Vec2, reach: Int, is_wanted: fn(TestColor) -> Bool) -> Bool {
  pixels = pixels_for(tab, grid(around, reach, 1 + reach / 6))
  pixels.any(pixel => is_wanted(color_at(tab, pixel)))
}

// The west trunk is busy, so any one spot on it may have an ant, a crumb or bare road.
pub fn shows_on_trunk(tab: BrowserTab, is_wanted: fn(TestColor) -> Bool) -> Bool {
  for x in 140..175 by 3 {
    if shows(tab, vec2(F32(x), 119.5), 1, is_wanted) { return true }
  }

  false
}

// Where roads show around a place.
pub fn roads_seen(tab: BrowserTab, middle: Vec2) -> List<Bool> {
  colors_on(tab, grid(middle, 15, 3)).map(is_road)
}

// Presses Puzzle in the first colony, and returns the fork that the dial is drawn around.
pub fn pose_first_puzzle(tab: BrowserTab) -> Vec2 {
  tab.click("Puzzle")
  look(tab)
  forks = World.new(1).signposts.all.map(post => post.at)
  forks.first_where(place => shows_dial(tab, place)) else panic("no dial is drawn")
}

fn shows_dial(tab: BrowserTab, middle: Vec2) -> Bool {
  [vec2(24, 0), vec2(-24, 0), vec2(0, 24)].all(side => shows(tab, middle + side, 2, is_rim))
}

// ## Colors

pub fn is_mound(seen: TestColor) -> Bool { seen.r > 110 and seen.r > seen.g > seen.b }

pub fn is_pink(seen: TestColor) -> Bool { seen.r > 230 and 100 < seen.g < 150 and seen.b > 180 }

pub fn is_green(seen: TestColor) -> Bool { seen.r < 190 and seen.g > 230 and seen.b < 90 }

pub fn is_road(seen: TestColor) -> Bool {
  seen.g > 130 and seen.b > 130 and Int(seen.r) + 30 < seen.g
}

pub fn is_soil(seen: TestColor) -> Bool { 10 < seen.r < 75 and 10 < seen.g < 75 and seen.b < 75 }

pub fn is_ant(seen: TestColor) -> Bool { seen.r > 120 and seen.g < 120 and seen.b < 80 }

pub fn is_crumb(seen: TestColor) -> Bool {
  seen.r > 190 and seen.g > 150 and Int(seen.b) + 30 < seen.g
}

pub fn is_signpost(seen: TestColor) -> Bool { seen.r > 215 and seen.g > 215 and seen.b > 200 }

pub fn is_rim(seen: TestColor) -> Bool { seen.r > 100 and seen.r > seen.g > seen.b > 70 }

pub fn is_alarm(seen: TestColor) -> Bool { seen.r > 200 and seen.g < 170 and seen.b > 110 }

pub fn is_record(seen: TestColor) -> Bool {
  Int(seen.g) + 12 < min(seen.r, seen.b) and seen.r < 130
}
