// What's aiming the disk, between presses.
import shading { Vec2 }
import ./world { World }

// A mouse's pixel is kept, since the field can slide while it's still.
type Aim = nothing | mouse(pixel: Vec2) | keys

var current = Aim.nothing

pub fn by_mouse(pixel: Vec2) { @current = :mouse(pixel) }

pub fn by_keys() { @current = :keys }

pub fn forget() { @current = :nothing }

pub fn mouse_pixel() -> Vec2? {
  if @current is :mouse(pixel) { pixel } else { none }
}

// Where someone who's using keys is aiming.
pub fn cursor(world: World) -> Vec2? {
  if @current is :keys { world.pointer } else { none }
}
