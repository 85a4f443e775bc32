// The crumbs that are lying on the ground.
import shading { Quad, Rgba, Vec2, exp, noise, rgb, saturate, smoothstep, vec2 }
import ../field { Layer }
import ./ants { crumb_color }

// One lump stands for all of the crumbs on a cell, and is larger and paler the more there are.
pub data Lump { at: Vec2, radius: F32, depth: F32, seed: F32 }

// The deepest come last, so that a heap's top is drawn over its foot.
pub fn lumps_in(crumbs: Layer) -> List<Lump> {
  var lumps = List<Lump>()
  for cell in 0..field.cell_count {
    if crumbs[cell] == 0 { continue }
    depth = F32(crumbs[cell]) / (F32(crumbs[cell]) + 10)
    jitter = vec2(shading.random(cell), shading.random(cell + 1)) - 0.5
    radius = 0.45 + depth * 0.45 + shading.random(cell + 2) * 0.25
    lumps.push(Lump { at: field.middle(cell) + jitter, radius, depth, seed: F32(cell % 97) })
  }

  lumps.sorted_by(lump => lump.depth.ordered_bits())
}

pub fn Lump.quad(self) -> Quad { Quad.square(@at, @radius * 1.7) }

// `blur` is the size of a pixel. The color is premultiplied.
pub fn Lump.color_at(self, place: Vec2, blur: F32) -> Rgba {
  offset = (place - @at) / @radius
  outline = offset.length() * (0.8 + noise(offset * 1.3 + @seed) * 0.5)
  edge = blur * 0.6 / @radius
  lit = 0.3 + saturate(0.55 - offset.x * 0.35 - offset.y * 0.5) * 0.8
  crust = rgb(0.62, 0.27, 0.06)
    .mix(crumb_color + 0.12, saturate(@depth + shading.fract(@seed * 0.37) * 0.5))
  shadow = shading.black.with_alpha(smoothstep(1.4, 0.6, (offset - vec2(0.2, 0.3)).length()) * 0.55)
  shadow.mix((crust * lit).opaque(), smoothstep(1 + edge, 1 - edge, outline))
}
