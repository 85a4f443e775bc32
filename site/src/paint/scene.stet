// Draws a world, from the soil up.
import browser
import gpu
import graphics as g
import shading { Camera2d, Rgb, Vec2, direction, exp, noise, rgb, smoothstep }
import ../ant
import ../field
import ../grip { Twist }
import ../signposts { Signpost }
import ../world { World }
import ./ants { Figure }
import ./heaps { Lump }
import ./lifted { Lifted }
import ./marks { Rim, Ring }
import ./soil { Soil }
import ./trails { Trails }

const moonlight = rgb(0.04, 0.04, 0.056)

// All that's kept on the GPU. `shown` is the world's revision when the ground was last sent there.
pub type Scene { soil: Soil, trails: Trails, lumps: gpu.Buffer<Lump>, shown: Int? = none }

pub fn Scene.new() -> Scene {
  Scene { soil: Soil.new(), trails: Trails.new(), lumps: gpu.Buffer.of(List<Lump>()) }
}

pub fn Scene.turn_soil(edit self, twist: Twist) { @soil.turn(twist) }

// Call this before it draws another world, whose revision might be the same.
pub fn Scene.forget_ground(edit self) { @shown = none }

// `cursor` is a spot to mark, for someone who has no mouse to show where they're aiming.
// `hinted` has the forks that a round's Hint marks.
pub fn Scene.draw(
  edit self,
  world: World,
  cursor: Vec2?,
  hinted: [Vec2],
  camera: Camera2d,
  canvas: HTMLCanvasElement,
) {
  if @shown != world.revision {
    @trails.refresh(world.colony.ground)
    @lumps = gpu.Buffer.of(heaps.lumps_in(world.colony.ground.crumbs.lying))
    @shown = world.revision
  }

  (nest, held) = (world.colony.nest, Lifted.of(world.grip))
  blur = camera.size.y / F32(max(canvas.height, 1))
  g.Frame.new(canvas).render_to_screen(shading.black, (edit pass) => {
    pass.camera = camera
    pass.fill(pixel => @ground_color(pixel.position_2d(), nest, held))
    @draw_heaps(edit pass, held, blur)
    draw_ants(edit pass, world, held, blur)
    draw_signposts(edit pass, world, held, blur)
    draw_rings(edit pass, world, hinted, blur)
    draw_rims(edit pass, world, cursor, blur)
  })
}

// ## The ground

fn Scene.ground_color(self, seen_at: Vec2, nest: Vec2, held: Lifted) -> Rgb {
  place = held.source(seen_at)
  from_nest = place - nest
  hearth = rgb(1, 0.5, 0.16) * (exp(from_nest.length() * -0.075) * 1.1)

  // Trails fade out on the mound, and at the field's edge.
  clarity = smoothstep(5, ant.mound_radius + 5, from_nest.length()) * smoothstep(0, 5, inset(place))
  light = moonlight * dusk(seen_at) + hearth + @trails.cast_light(place) * (2.6 * clarity)
  lit = @soil.color_at(place) * mound_shade(from_nest) * light
  color = (lit + @trails.shine(place) * clarity) * held.shade(seen_at)
  color.map(amount => 1 - exp(-amount * 1.25))
}

// The mound is a ring of paler spoil around a dark hole.
fn mound_shade(from_nest: Vec2) -> F32 {
  distance = from_nest.length() + noise(from_nest * 0.7) * 0.9 - 0.45
  spoil = smoothstep(ant.mound_radius + 1.5, ant.mound_radius - 5, distance)
  (1 + spoil * (0.4 + noise(from_nest * 2.4) * 1.3)) * smoothstep(2.2, 5, distance)
}

// How far a place is inside the field's nearest edge. It's negative outside.
fn inset(place: Vec2) -> F32 {
  inside = place.min(field.size - place)
  min(inside.x, inside.y)
}

// The light dies away toward the corners, and beyond them.
fn dusk(place: Vec2) -> F32 {
  0.12 + 0.88 * smoothstep(0.85, 0.35, (place / field.size - 0.5).length())
}

// ## What's on it

fn Scene.draw_heaps(self, edit pass: g.RenderPass, held: Lifted, blur: F32) {
  pass.draw_quads(
    @lumps,
    :premultiplied,
    lump => Lump { ..lump, at: held.shown(lump.at) }.quad(),
    (pixel, lump) => Lump { ..lump, at: held.shown(lump.at) }.color_at(pixel.position_2d(), blur),
  )
}

fn draw_ants(edit pass: g.RenderPass, world: World, held: Lifted, blur: F32) {
  var figures = List<Figure>()
  for number, walker in world.colony.ants {
    if walker.is_underground { continue }
    figure = Figure.of(walker, number, world.colony.nest, world.colony.ticks, world.tick_part)
    angle = held.angle_at(walker.at)
    at = held.middle + (figure.at - held.middle).rotate(direction(angle))
    figures.push(Figure { ..figure, at, facing: figure.facing + angle })
  }

  pass.draw_quads(
    gpu.Buffer.of(figures),
    :premultiplied,
    figure => figure.quad(),
    (pixel, figure) => figure.color_at(pixel.position_2d(), blur),
  )
}

fn draw_signposts(edit pass: g.RenderPass, world: World, held: Lifted, blur: F32) {
  time = (F32(world.colony.ticks % 1000) + world.tick_part) / 20
  posts = world.signposts.all.map(post => Signpost {
    ..post,
    at: held.shown(post.at),
    homeward: post.homeward.rotate(direction(held.angle_at(post.at))),
  })

  pass.draw_quads(
    gpu.Buffer.of(posts),
    :premultiplied,
    post => marks.signpost_quad(post),
    (pixel, post) => marks.signpost_color(post, pixel.position_2d(), time, blur),
  )
}

fn draw_rings(edit pass: g.RenderPass, world: World, hinted: [Vec2], blur: F32) {
  rings = world.colony.cakes.map(Ring.around_cake) + hinted.map(Ring.around_fork)
  if rings.is_empty() { return }
  pass.draw_quads(
    gpu.Buffer.of(rings),
    :premultiplied,
    ring => ring.quad(),
    (pixel, ring) => ring.color_at(pixel.position_2d(), blur),
  )
}

fn draw_rims(edit pass: g.RenderPass, world: World, cursor: Vec2?, blur: F32) {
  var rims = List<Rim>()
  if cursor is some(middle) { rims.push(Rim { middle, radius: 2, color: marks.brass }) }
  if world.puzzle is some(posed) {
    for dial in posed.dials() { rims.push(Rim.of(dial, marks.brass * 0.5)) }
  }

  // A solved puzzle's dials swell and fade away.
  for dial in world.mended {
    rim = Rim.of(dial, rgb(0.4, 1.6, 1) * world.afterglow.powi(2))
    rims.push(Rim { ..rim, radius: rim.radius + (1 - world.afterglow) * 16 })
  }

  if world.grip is some(held) {
    rims.push(Rim.of(held.disk, marks.brass).with_lever(held.lever.rotate(direction(held.angle))))
  } else if world.target() is some(target) {
    rims.push(Rim.of(target, marks.brass * 0.35).with_lever(world.lever_of(target)))
  }

  pass.draw_quads(
    gpu.Buffer.of(rims),
    :add,
    rim => rim.quad(),
    (pixel, rim) => rim.color_at(pixel.position_2d(), blur),
  )
}
