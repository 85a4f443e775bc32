// How a lifted disk moves what's drawn on it.
import shading { Vec2, direction, exp, saturate, smoothstep, vec2 }
import ../disk { Disk }
import ../grip { Grip }

// With no disk lifted, the radius is below 0, so that nothing is on it.
pub data Lifted { middle: Vec2 = Vec2.zero(), radius: F32 = -99, angle: F32 = 0, height: F32 = 0 }

pub fn Lifted.of(grip: Grip?) -> Lifted {
  held = grip else return Lifted {}
  Lifted { ..Lifted.around(held.disk, held.angle), height: held.height }
}

pub fn Lifted.around(turning: Disk, angle: F32) -> Lifted {
  Lifted { middle: turning.middle(), radius: F32(turning.radius) + 0.5, angle }
}

// How far the disk has turned at this place, which is 0 if that's off it.
pub fn Lifted.angle_at(self, place: Vec2) -> F32 {
  if (place - @middle).length() < @radius { @angle } else { 0 }
}

// Where something that's at this place on the field is drawn.
pub fn Lifted.shown(self, place: Vec2) -> Vec2 {
  @middle + (place - @middle).rotate(direction(@angle_at(place)))
}

// Which place on the field is drawn here.
pub fn Lifted.source(self, place: Vec2) -> Vec2 {
  @middle + (place - @middle).rotate(direction(-@angle_at(place)))
}

// The disk catches more light as it rises, and casts a shadow down and to the right.
pub fn Lifted.shade(self, place: Vec2) -> F32 {
  if (place - @middle).length() < @radius { return 1 + @height * 0.7 }
  beyond = (place - @middle - vec2(1.5, 2.5) * @height).length() - @radius
  1 - smoothstep(6, -1, beyond) * @height * 0.9
}
