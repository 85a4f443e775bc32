// The soil is a picture that's painted once. Its grit and pebbles show which ground has been
// turned.
import graphics as g
import shading { Rgb, Vec2, floor, noise, rgb, saturate, smoothstep, vec2 }
import ../disk
import ../field
import ../grip { Twist }
import ./lifted { Lifted }

const pixels_per_cell = 4

// A turn paints `spare` from `picture`, and then they change places.
pub type Soil { picture: g.Texture, spare: g.Texture }

pub fn Soil.new() -> Soil {
  picture = blank()
  picture.fill((x, y) => earth_at(place_of(x, y)).opaque())
  Soil { picture, spare: blank() }
}

fn blank() -> g.Texture {
  g.create_writable_texture(field.width * pixels_per_cell, field.height * pixels_per_cell)
}

fn place_of(x: Int, y: Int) -> Vec2 { vec2(F32(x) + 0.5, F32(y) + 0.5) / F32(pixels_per_cell) }

// Beyond the field the picture is mirrored, so that the soil fills a window of any shape.
pub fn Soil.color_at(self, place: Vec2) -> Rgb {
  uv = (place / field.size).map(x => 1 - (shading.modulo(x, 2) - 1).abs())
  @picture.sample(uv).rgb()
}

// The cut leaves a fine groove, which stays.
pub fn Soil.turn(edit self, twist: Twist) {
  cut = Lifted.around(twist.disk, disk.angle_of(twist.notches))
  @spare.fill((x, y) => {
    place = place_of(x, y)
    groove = smoothstep(0.55, 0.1, ((place - cut.middle).length() - cut.radius).abs())
    (@color_at(cut.source(place)) * (1 - groove * 0.65)).opaque()
  })

  swap(edit @picture, edit @spare)
}

fn earth_at(place: Vec2) -> Rgb {
  // Turning the noise between scales hides its grid.
  patches = noise(place * 0.022) * 0.6 + noise(place.rotate(vec2(0.06, 0.04))) * 0.4
  loam = rgb(0.3, 0.22, 0.19).mix(rgb(0.2, 0.22, 0.25), smoothstep(0.3, 0.7, patches))
  slope = clods(place) - clods(place - vec2(0.25, 0.35))
  with_pebbles(with_pebbles(loam * (0.75 - slope * 1.7), place, 4.3), place, 19)
}

fn clods(place: Vec2) -> F32 {
  noise(place.rotate(vec2(0.2, 0.13)))
    + noise(place.rotate(vec2(0.5, 0.8))) * 0.3
    + noise(place.rotate(vec2(2.1, 0.9))) * 0.14
}

// The ground is cut into square plots, and some of those have a pebble, lit from the top left.
fn with_pebbles(under: Rgb, place: Vec2, plot_size: F32) -> Rgb {
  plot = (place / plot_size).map(floor)
  seed = (plot.x * 7 + plot.y * 1013 + plot_size * 100).to_int_clamped(0, 1_000_000)
  if shading.random(seed) > 0.3 { return under }

  middle =
    (plot + vec2(shading.random(seed + 1), shading.random(seed + 2)) * 0.5 + 0.25) * plot_size
  radius = plot_size * (0.05 + shading.random(seed + 3) * 0.09)
  offset = (place - middle) / radius * (0.8 + noise(place * (0.9 / radius)) * 0.45)
  shadow = smoothstep(1.3, 0.7, (offset - vec2(0.25, 0.35)).length())
  stone = rgb(0.36, 0.33, 0.33) * (0.45 + saturate(0.5 - offset.x * 0.35 - offset.y * 0.5))
  (under * (1 - shadow * 0.6)).mix(stone, smoothstep(1, 0.82, offset.length()))
}
