// Which part of the field the window shows. A `window` is its size, in the page's pixels.
import shading { Camera2d, Vec2 }
import ./field
import ./grip { Hand }

const most_pixels_per_cell: F32 = 20

// `scale` is in pixels to a cell, and is none until the viewer has zoomed.
pub type Lens { middle: Vec2, scale: F32? = none }

pub fn Lens.new(middle: Vec2 = field.size / 2) -> Lens { Lens { middle } }

// A tall window starts zoomed in, since the ants would be specks if it showed the whole width.
fn Lens.scale_in(self, window: Vec2) -> F32 {
  whole_field = min(window.x / field.size.x, window.y / field.size.y)
  wanted = @scale else window.y / field.size.y * 0.75
  max(min(wanted, most_pixels_per_cell), whole_field)
}

// Each way, the field either covers the window or is in the middle of it.
pub fn Lens.camera(self, window: Vec2) -> Camera2d {
  size = window / @scale_in(window)
  leeway = (field.size - size).max(Vec2.zero()) / 2
  middle = @middle.max(field.size / 2 - leeway).min(field.size / 2 + leeway)
  Camera2d { top_left: middle - size / 2, size }
}

fn Lens.place_under(self, pixel: Vec2, window: Vec2) -> Vec2 {
  camera = @camera(window)
  camera.top_left + pixel / window * camera.size
}

pub fn Lens.hand_at(self, pixel: Vec2, window: Vec2) -> Hand {
  Hand { pixel, place: @place_under(pixel, window), pixels_per_cell: @scale_in(window) }
}

// Zooms and pans so that what was under the pixel `from` comes to be under `to`.
pub fn Lens.follow(edit self, from: Vec2, to: Vec2, growth: F32, window: Vec2) {
  held = @place_under(from, window)
  @scale = @scale_in(window) * growth
  @middle = held + (window / 2 - to) / @scale_in(window)
}

// Pans no farther than it must to bring a place well inside the window, as the edges allow.
pub fn Lens.bring_into_view(edit self, place: Vec2, window: Vec2) {
  camera = @camera(window)
  leeway = camera.size * 0.3
  @middle = (camera.top_left + camera.size / 2).max(place - leeway).min(place + leeway)
}
