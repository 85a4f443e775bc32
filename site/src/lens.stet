// Which part of the field the window shows. A `window` is its size, in the page's pixels.
import shading { Camera2d, Vec2, vec2 }
import ./disk { Disk }
import ./field
import ./grip { Hand }
import ./layout { Box, Layout, Margins }

const most_pixels_per_cell: F32 = 20

// A sight is a part of the field that has to be seen. This one takes in a ring or the mound.
pub fn sight_of_place(place: Vec2) -> Box { sight_around(place, 14) }

// This takes in a dial's rim, and the knob that it has when it's pointed at.
pub fn sight_of_dial(dial: Disk) -> Box { sight_around(dial.middle(), F32(dial.radius) + 4) }

fn sight_around(place: Vec2, cells: F32) -> Box {
  Box { low: (place - cells).max(Vec2.zero()), high: (place + cells).min(field.size) }
}

// `middle` is the place in the room's middle. `scale` is in pixels to a cell, and is none until the
// view has been zoomed or fitted. The `margins` are for the window that it was `fitted_to`. It
// `is_moved` once the person has zoomed or panned it.
pub type Lens {
  middle: Vec2,
  scale: F32? = none,
  margins: Margins = Margins {},
  fitted_to: Vec2? = none,
  is_moved: Bool = false,
}

pub fn Lens.new(middle: Vec2 = field.size / 2) -> Lens { Lens { middle } }

// Shows all of the `sights` within whichever of the margins leaves them largest.
pub fn Lens.fitting(sights: [Box], choices: [Margins], window: Vec2) -> Lens {
  var low = field.size, high = Vec2.zero()
  for sight in sights { (low, high) = (low.min(sight.low), high.max(sight.high)) }
  lenses = choices.map(margins => Lens.around(low, high, margins, window))
  lenses.min_by(lens => (-lens.scale_in(window)).ordered_bits()) else panic("no margins")
}

// Fits the `sights` in if any is hidden, unless the person has moved the view.
pub fn Lens.keep_clear(edit self, sights: [Box], over: Layout) {
  claim if old @is_moved { identical(self, old self) }

  if @is_moved or sights.all(sight => over.shows(@pixels_of(sight, over.window))) { return }
  self = Lens.fitting(sights, over.choices(), over.window)
}

fn Lens.pixels_of(self, sight: Box, window: Vec2) -> Box {
  (corner, scale) = (@camera(window).top_left, @scale_in(window))
  Box { low: (sight.low - corner) * scale, high: (sight.high - corner) * scale }
}

// Undoes any fit that was for another window, but keeps the person's own zoom. Returns whether
// there was such a fit.
pub fn Lens.resize(edit self, window: Vec2) -> ignorable Bool {
  if @fitted_to is none or @fitted_to == window { return false }
  (@margins, @fitted_to) = (Margins {}, none)
  if not @is_moved { @scale = none }
  true
}

// It zooms out and pans from the usual view no more than it must.
fn Lens.around(low: Vec2, high: Vec2, margins: Margins, window: Vec2) -> Lens {
  (usual, room) = (Lens.new(), margins.room(window))
  fitting = room / (high - low)
  scale = min(usual.scale_in(window), min(fitting.x, fitting.y))
  half = room / scale / 2
  middle = usual.place_under(margins.middle(window), window).max(high - half).min(low + half)
  Lens { middle, scale, margins, fitted_to: window }
}

// A tall window starts zoomed in, since the ants would be specks if it showed the whole width.
fn Lens.scale_in(self, window: Vec2) -> F32 {
  room = @margins.room(window)
  whole_field = min(room.x / field.size.x, room.y / field.size.y)
  wanted = @scale else window.y / field.size.y * 0.75
  max(min(wanted, most_pixels_per_cell), whole_field)
}

// Each way, the field either covers the room or is in the middle of it.
pub fn Lens.camera(self, window: Vec2) -> Camera2d {
  scale = @scale_in(window)
  leeway = (field.size - @margins.room(window) / scale).max(Vec2.zero()) / 2
  middle = @middle.max(field.size / 2 - leeway).min(field.size / 2 + leeway)
  Camera2d { top_left: middle - @margins.middle(window) / scale, size: window / scale }
}

fn Lens.place_under(self, pixel: Vec2, window: Vec2) -> Vec2 {
  camera = @camera(window)
  camera.top_left + pixel / window * camera.size
}

pub fn Lens.hand_at(self, pixel: Vec2, window: Vec2) -> Hand {
  Hand { pixel, place: @place_under(pixel, window), pixels_per_cell: @scale_in(window) }
}

// Zooms and pans so that what was under the pixel `from` comes to be under `to`.
pub fn Lens.follow(edit self, from: Vec2, to: Vec2, growth: F32, window: Vec2) {
  (before, held) = (@camera(window), @place_under(from, window))
  @scale = @scale_in(window) * growth
  @middle = held + (@margins.middle(window) - to) / @scale_in(window)
  @note_move(before, window)
}

// Pans no farther than it must to bring a place well inside the room, as the edges allow.
pub fn Lens.bring_into_view(edit self, place: Vec2, window: Vec2) {
  (before, leeway) = (@camera(window), @margins.room(window) / @scale_in(window) * 0.3)
  @middle = @place_under(@margins.middle(window), window).max(place - leeway).min(place + leeway)
  @note_move(before, window)
}

// A zoom or a pan may come to nothing but rounding, as it does at the field's edge.
fn Lens.note_move(edit self, before: Camera2d, window: Vec2) {
  after = @camera(window)
  change = (after.top_left - before.top_left).length() + (after.size - before.size).length()
  if change > 0.001 { @is_moved = true }
}
