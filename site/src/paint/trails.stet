// The scent and the record of mistakes, as light.
import gpu
import graphics as g
import shading { Rgb, Rgba, Vec2, exp, floor, ln, rgb, rgba, smoothstep, vec2 }
import ../field
import ../ground { Ground }
import ../scent

const glow_reach = 12

// Each texture has a pixel for each cell. In `amounts`, red is the scent and green is the record.
// Blue is the roads' brightness. `glow` is all of that, blurred first across (in `smeared`) and
// then down.
pub type Trails { amounts: g.Texture, smeared: g.Texture, glow: g.Texture }

pub fn Trails.new() -> Trails { Trails { amounts: blank(), smeared: blank(), glow: blank() } }

fn blank() -> g.Texture { g.create_writable_texture(field.width, field.height) }

pub fn Trails.refresh(self, ground: Ground) {
  (smells, mistakes) = (gpu.Buffer.of(ground.scent), gpu.Buffer.of(ground.mistakes))
  @amounts.fill((x, y) => {
    cell = min(y * field.width + x, field.cell_count - 1)
    drops = F32(smells.items()[cell]) / F32(scent.parts_per_drop)
    rgba(drops, ln(1 + F32(mistakes.items()[cell])), brightness(drops), 1)
  })

  @smeared.fill((x, y) => blurred(@amounts, x, y, 1, 0))
  @glow.fill((x, y) => blurred(@smeared, x, y, 0, 1))
}

fn brightness(drops: F32) -> F32 { drops / (drops + 22) }

fn blurred(source: g.Texture, x: Int, y: Int, across: Int, down: Int) -> Rgba {
  var sum = shading.transparent
  for k in -glow_reach..=glow_reach {
    weight = exp(F32(k * k) * -0.02) * 0.05 + exp(F32(k * k) * -0.2) * 0.1
    sum += source.load(x + k * across, y + k * down) * weight
  }

  sum
}

// The light that nearby roads cast on whatever is at this place.
pub fn Trails.cast_light(self, place: Vec2) -> Rgb {
  rgb(0.1, 0.85, 0.8) * @glow.sample(place / field.size).b
}

// A scout's thread is a dim blue, and a road turns green and then white as it gets busier.
pub fn Trails.shine(self, place: Vec2) -> Rgb {
  amounts = sample_smoothly(@amounts, place)
  level = brightness(amounts.r)
  thread = rgb(0.008, 0.04, 0.13) * (amounts.r / (amounts.r + 0.6))
  road = rgb(0.01, 0.42, 0.55).mix(rgb(0.7, 2.6, 1.5), level * level) * (level * (0.35 + level))

  // Only the part that stands out from its surroundings is shown in full. So single paths can still
  // be told apart after an hour, when ants have strayed over all of the field.
  depth = max(amounts.g - @glow.sample(place / field.size).g * 0.72, amounts.g * 0.1)
  thread + road + record_color(depth) * (1 - smoothstep(0, 0.4, level))
}

// `depth` is the logarithm of a count, so one stray step shows and thousands still aren't glaring.
fn record_color(depth: F32) -> Rgb {
  hue = rgb(0.03, 0.014, 0.06).mix(rgb(0.13, 0.022, 0.06), smoothstep(0.8, 3, depth))
  hue * (depth * depth / (depth * depth + 0.6))
}

// Four blended samples make a cubic spline, which hides the cells' corners.
fn sample_smoothly(texture: g.Texture, place: Vec2) -> Rgba {
  corner = (place - 0.5).map(floor)
  t = place - 0.5 - corner
  (u, cube) = (vec2(1, 1) - t, t * t * t)
  (first, last) = (u * u * u / 6, cube / 6)
  lower = first + (cube * 3 - t * t * 6 + 4) / 6
  upper = vec2(1, 1) - lower
  from = (corner + 0.5 - first / lower) / field.size
  to = (corner + 1.5 + last / upper) / field.size
  top = texture.sample(from).mix(texture.sample(vec2(to.x, from.y)), upper.x)
  top.mix(texture.sample(vec2(from.x, to.y)).mix(texture.sample(to), upper.x), upper.y)
}
