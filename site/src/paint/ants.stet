// An ant's picture. Its shape is cut out of a square by distances, so it's sharp at any size.
import math { tau }
import shading { Quad, Rgb, Rgba, Vec2, direction, exp, rgb, saturate, sin, smoothstep, vec2 }
import ../ant { Ant }

// An ant is drawn this many times as large as the measurements below.
const build: F32 = 1.2
const reach: F32 = 3.6

pub const crumb_color = rgb(1, 0.72, 0.26)
pub const alarm_color = rgb(1, 0.16, 0.2)

// `stride` is the angle that the legs have reached in their cycle. `alarm`, `load` and `opacity`
// run from 0 to 1.
pub data Figure { at: Vec2, facing: F32, stride: F32, alarm: F32, load: F32, opacity: F32 }

// `number` gives each ant its own gait, and its own lane so that they don't walk in single file.
pub fn Figure.of(walker: Ant, number: Int, nest: Vec2, ticks: Int, tick_part: F32) -> Figure {
  at = walker.was_at.mix(walker.at, tick_part)
  is_walking = walker.at != walker.was_at
  time = if is_walking { F32(ticks % 1000) + tick_part } else { 0 }
  lane = shading.random(number) * 1.9 - 0.1 + sin(at.x * 0.3 + at.y * 0.23 + F32(number)) * 0.3
  Figure {
    at: at + direction(walker.facing).perpendicular() * lane,
    facing: walker.facing,
    stride: time * (tau * 0.3) + F32(number),
    alarm: F32(walker.rattled) / F32(ant.rattled_steps),
    load: if walker.mind.errand == :carrying { 1 } else { 0 },
    opacity: smoothstep(1.5, 4.5, (at - nest).length()) * walker.mind.vigor(),
  }
}

pub fn Figure.quad(self) -> Quad { Quad.square(@at, reach * build) }

// `blur` is the size of a pixel. The color is premultiplied.
pub fn Figure.color_at(self, place: Vec2, blur: F32) -> Rgba {
  // x runs from the tail to the head, and y is across the body.
  local = (place - @at).rotate(direction(-@facing)) / build
  edge = blur * 0.6
  outside = body_distance(local)
  body = smoothstep(edge, -edge, outside)
  limbs = saturate((0.075 - limb_distance(local, @stride)) / (edge * 2) + 0.5) * min(0.3 / edge, 1)
  gloss = smoothstep(-0.08, -0.42, outside)
  shell = rgb(0.09, 0.016, 0.008)
    .mix(rgb(0.5, 0.13, 0.035), gloss)
    .mix(alarm_color * 1.3, saturate(@alarm * 2))
  legs = rgb(0.2, 0.07, 0.03).mix(alarm_color, @alarm)

  shadow = shading.black.with_alpha(smoothstep(0.7, -0.2, outside) * 0.5)
  halo = alarm_color.with_alpha(0) * (exp(local.length_squared() * -0.4) * @alarm * 0.5)
  from_jaws = (local - vec2(1.95, 0)).length() + shading.noise(local * 2.2) * 0.3 - 0.15
  crumb = smoothstep(edge, -edge, from_jaws - 0.55) * @load
  color = (shadow + halo).mix(legs.opaque(), limbs).mix(shell.opaque(), body)
  color.mix((crumb_color * (1.35 - from_jaws)).opaque(), crumb) * @opacity
}

// The distance to the outline of the belly, the waist and the head. It's negative inside them.
fn body_distance(local: Vec2) -> F32 {
  belly = ((local - vec2(-1.1, 0)) * vec2(0.68, 1)).length() - 0.56
  waist = ((local - vec2(0.15, 0)) * vec2(0.5, 1)).length() - 0.29
  head = ((local - vec2(1.08, 0)) * vec2(0.9, 1)).length() - 0.41
  min(belly, min(waist, head))
}

// Each leg swings against its neighbors and against the one opposite, as a real ant's does.
fn limb_distance(local: Vec2, stride: F32) -> F32 {
  folded = vec2(local.x, local.y.abs())
  swing = sin(stride) * shading.sign(local.y) * 0.36
  front = bent_line(folded, vec2(0.4, 0.1), vec2(0.65 + swing * 0.5, 0.6), vec2(1 + swing, 0.95))
  middle =
    bent_line(folded, vec2(0.15, 0.1), vec2(0.1 - swing * 0.5, 0.7), vec2(-0.15 - swing, 1.2))
  hind =
    bent_line(folded, vec2(-0.05, 0.1), vec2(-0.5 + swing * 0.5, 0.75), vec2(-1.3 + swing, 1.1))
  feeler = bent_line(folded, vec2(1.3, 0.15), vec2(1.65, 0.5), vec2(2.3, 0.45 + swing * 0.4))
  min(min(front, middle), min(hind, feeler))
}

fn bent_line(point: Vec2, start: Vec2, knee: Vec2, end: Vec2) -> F32 {
  min(line_distance(point, start, knee), line_distance(point, knee, end))
}

pub fn line_distance(point: Vec2, start: Vec2, end: Vec2) -> F32 {
  along = saturate((point - start).dot(end - start) / max((end - start).length_squared(), 0.0001))
  (point - start.mix(end, along)).length()
}
