// Roads that a test lays by hand.
import shading { Vec2, direction }
import ../field { Layer }
import ../scent

// Lays a straight road, with this many `drops` of scent at each cell along it.
pub fn lay_road(edit smells: Layer, from: Vec2, heading: F32, length: Int, drops: F32 = 15) {
  for step in 0..length {
    scent.dab(edit smells, from + direction(heading) * F32(step), drops)
  }
}
