// What's drawn over the ground for the viewer's sake: signposts, rings, and the rim of a disk.
import shading { Quad, Rgb, Rgba, Vec2, direction, exp, fract, rgb, saturate, smoothstep, vec2 }
import ../cake { Cake }
import ../disk { Disk }
import ../signposts { Signpost }
import ./ants { alarm_color, line_distance }

pub const brass = rgb(1, 0.8, 0.5)

// ## Signposts

pub fn signpost_quad(post: Signpost) -> Quad { Quad.square(post.at, 13) }

// An arrowhead points down the stem, and ripples spread from a fork that's sending ants back. The
// color is premultiplied.
pub fn signpost_color(post: Signpost, place: Vec2, time: F32, blur: F32) -> Rgba {
  offset = place - post.at
  local = vec2(offset.dot(post.homeward), offset.cross(post.homeward).abs())
  outside = line_distance(local, vec2(6.2, 0), vec2(3.6, 2.5)) - 0.33
  ink = rgb(1, 0.97, 0.85).mix(alarm_color + 0.15, saturate(post.alarm * 2))
  arrow = shading.black.with_alpha(smoothstep(0.9, 0, outside) * 0.6)
    .mix(ink.opaque(), covers(outside, blur))

  wave = fract(time * 0.8)
  ripple = exp((offset.length() - wave * 12).powi(2) * -2) * (1 - wave).powi(2)
  flush = smoothstep(12, 0, offset.length()).powi(2) * 0.25
  arrow * smoothstep(0.3, 0.7, post.trust)
    + alarm_color.with_alpha(0) * ((ripple + flush) * post.alarm)
}

// How much of a pixel a shape covers, given how far outside the shape its middle is.
fn covers(outside: F32, blur: F32) -> F32 { saturate(0.5 - outside / blur) }

// ## Rings

// A ring with no `dashes` is solid.
pub data Ring { middle: Vec2, radius: F32, color: Rgb, dashes: F32 = 0 }

pub fn Ring.around_cake(guarded: Cake) -> Ring {
  Ring { middle: guarded.middle(), radius: F32(cake.ring_radius), color: rgb(1, 0.2, 0.6) }
}

pub fn Ring.around_fork(middle: Vec2) -> Ring {
  Ring { middle, radius: 10, color: rgb(0.35, 1, 0.02), dashes: 10 }
}

pub fn Ring.quad(self) -> Quad { Quad.square(@middle, @radius + 6) }

// It's never thinner than two pixels, and has a dark edge. The color is premultiplied.
pub fn Ring.color_at(self, place: Vec2, blur: F32) -> Rgba {
  offset = place - @middle
  outside = (offset.length() - @radius).abs() - max(0.55, blur)
  dash = smoothstep(-0.6, -0.3, (offset.y.atan2(offset.x) * @dashes).cos())
  edge = shading.black.with_alpha(smoothstep(1.2, 0, outside) * 0.6)
  edge.mix(@color.opaque(), covers(outside, blur)) * dash
}

// ## Rims

// The scale of notches is turned by `angle`. `lever` has no length on a rim that has none.
pub data Rim { middle: Vec2, radius: F32, angle: F32 = 0, lever: Vec2 = Vec2.zero(), color: Rgb }

pub fn Rim.of(around: Disk, color: Rgb) -> Rim {
  Rim { middle: around.middle(), radius: F32(around.radius) + 0.5, color }
}

pub fn Rim.with_lever(self, lever: Vec2) -> Rim {
  Rim { ..self, lever, angle: lever.y.atan2(lever.x) }
}

pub fn Rim.quad(self) -> Quad { Quad.square(@middle, @radius + 6) }

// This is light, to be added to what's there.
pub fn Rim.color_at(self, place: Vec2, blur: F32) -> Rgba {
  offset = place - @middle
  inward = @radius - offset.length()
  ring = covers(inward.abs() - max(0.14, blur * 0.6), blur) + exp(inward.abs() * -0.9) * 0.1
  (@color * max(max(ring, @notches_at(offset, blur)), @lever_at(offset, blur))).opaque()
}

// The notches that are a quarter turn from the lever are longer.
fn Rim.notches_at(self, offset: Vec2, blur: F32) -> F32 {
  notch = (offset.y.atan2(offset.x) - @angle) / disk.angle_of(1)
  aside = (notch - notch.round()).abs() * disk.angle_of(1) * offset.length()
  length: F32 = if fract(notch.round() / F32(disk.quarter) + 0.01) < 0.05 { 2.6 } else { 1.1 }
  inward = @radius - offset.length()
  covers(max(aside - 0.1, max(-inward, inward - length)), blur) * 0.8
}

fn Rim.lever_at(self, offset: Vec2, blur: F32) -> F32 {
  knob = (offset - @lever * (@radius + 1.9)).length() - 1.3
  covers(knob, blur) * @lever.length()
}
