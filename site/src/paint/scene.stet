// Draws a world, from the soil up.
import browser
import gpu
import graphics as g
import shading { Rgb, Vec2, exp, noise, rgb, smoothstep, vec2 }
import ../ant
import ../field
import ../world { World }
import ./ants { Figure }
import ./heaps { Lump }
import ./soil { Soil }
import ./trails { Trails }

const moonlight = rgb(0.04, 0.04, 0.056)

// All that's kept on the GPU. `shown` is the world's revision when the trails were last sent there.
pub type Scene { soil: Soil, trails: Trails, lumps: gpu.Buffer<Lump>, shown: Int? = none }

pub fn Scene.new() -> Scene {
  Scene { soil: Soil.new(), trails: Trails.new(), lumps: gpu.Buffer.of(List<Lump>()) }
}

pub fn Scene.draw(edit self, world: World, camera: shading.Camera2d, canvas: HTMLCanvasElement) {
  if @shown != world.revision {
    @trails.refresh(world.colony.ground)
    @lumps = gpu.Buffer.of(heaps.lumps_in(world.colony.ground.crumbs.lying))
    @shown = world.revision
  }

  nest = world.colony.nest
  blur = camera.size.y / F32(max(canvas.height, 1))
  g.Frame.new(canvas).render_to_screen(shading.black, (edit pass) => {
    pass.camera = camera
    pass.fill(pixel => @ground_color(pixel.position_2d(), nest))
    pass.draw_quads(
      @lumps,
      :premultiplied,
      lump => lump.quad(),
      (pixel, lump) => lump.color_at(pixel.position_2d(), blur),
    )
    pass.draw_quads(
      gpu.Buffer.of(figures_in(world)),
      :premultiplied,
      figure => figure.quad(),
      (pixel, figure) => figure.color_at(pixel.position_2d(), blur),
    )
  })
}

fn figures_in(world: World) -> List<Figure> {
  var figures = List<Figure>()
  for number, walker in world.colony.ants {
    if walker.is_underground { continue }
    figures.push(Figure.of(walker, number, world.colony.nest, world.colony.ticks, world.tick_part))
  }

  figures
}

fn Scene.ground_color(self, place: Vec2, nest: Vec2) -> Rgb {
  from_nest = place - nest
  hearth = rgb(1, 0.5, 0.16) * (exp(from_nest.length() * -0.075) * 1.1)
  off_mound = smoothstep(5, ant.mound_radius + 5, from_nest.length())
  light = moonlight + hearth + @trails.cast_light(place) * (2.6 * off_mound)
  lit = @soil.color_at(place) * mound_shade(from_nest) * light
  color = lit + @trails.shine(place) * off_mound
  color.map(amount => 1 - exp(-amount * 1.25)) * dusk(place)
}

// The mound is a ring of paler spoil around a dark hole.
fn mound_shade(from_nest: Vec2) -> F32 {
  distance = from_nest.length() + noise(from_nest * 0.7) * 0.9 - 0.45
  spoil = smoothstep(ant.mound_radius + 1.5, ant.mound_radius - 5, distance)
  (1 + spoil * (0.4 + noise(from_nest * 2.4) * 1.3)) * smoothstep(2.2, 5, distance)
}

// The field's edges fade into the dark.
fn dusk(place: Vec2) -> F32 {
  inside = place.min(field.size - place)
  smoothstep(-14, 14, inside.x) * smoothstep(-14, 14, inside.y)
    * smoothstep(-1, 3, min(inside.x, inside.y))
}
