// A disk that has been lifted out of the ground. It's only drawn turning, and the ground itself
// turns once, when the disk lands. So however long it's waggled, the scent doesn't smear.
import shading { Vec2, direction, exp }
import ./disk { Disk }

// A hand that stays within this many pixels of where it pressed has only tapped, and one that's
// this near to the disk's middle isn't aiming anywhere.
const slack: F32 = 12

// Whether a press has stopped being a tap, with either tool, once it has reached this `pixel`.
pub fn is_drag(pressed_at: Vec2, pixel: Vec2) -> Bool { (pixel - pressed_at).length() > slack }

// Where a mouse or a finger is on the screen, and the place on the field that's under it.
pub data Hand { pixel: Vec2, place: Vec2, pixels_per_cell: F32 }

// `spot` is where a person pointed to make the twist, which can be far from the disk's middle.
// `from` is how many notches the twists just before it have turned the same disk. In a round, all
// the earlier ones count.
pub data Twist { disk: Disk, notches: Int, spot: Vec2? = none, from: Int = 0 }

pub fn Twist.to(self) -> Int { @from + @notches }

pub fn Twist.reversed(self) -> Twist { Twist { disk: @disk, notches: -@notches, from: @to() } }

// The disk eases from `angle` toward its `notches`. `lever` is the direction on it that follows the
// pointer, and `height` goes from 0 to 1 as it rises. `pressed_at` is a pixel, since a zoom can
// slide the field under a hand that's still.
pub type Grip {
  pub readonly disk: Disk,
  pub readonly notches: Int = 0,
  pub readonly angle: F32 = 0,
  pub readonly height: F32 = 0,
  pub readonly lever: Vec2,
  spot: Vec2?,
  from: Int,
  pressed_at: Vec2? = none,
  has_dragged: Bool = false,
}

pub fn Grip.pressed(held: Disk, lever: Vec2, hand: Hand, from: Int = 0) -> Grip {
  Grip { disk: held, lever, spot: hand.place, from, pressed_at: hand.pixel }
}

// A grip that turns the disk and lets go by itself.
pub fn Grip.flicked(twist: Twist, lever: Vec2) -> Grip {
  Grip { disk: twist.disk, notches: twist.notches, lever, spot: twist.spot, from: twist.from }
}

pub fn Grip.is_held(self) -> Bool { @pressed_at is not none }

// Swings the lever toward the hand by the shorter way, in steps of `stride` notches.
pub fn Grip.drag(edit self, to: Hand, stride: Int = 1) {
  claim if stride == disk.quarter { (@notches - old @notches) % disk.quarter == 0 }

  // Only the screen says whether it's a drag, and until it is the disk stays as it was.
  claim if @pressed_at is some(pixel) {
    @has_dragged == (old @has_dragged or (to.pixel - pixel).length() > 12)
  }

  claim @has_dragged or @notches == old @notches

  pressed_at = @pressed_at else return
  pull = to.place - @disk.middle()
  if is_drag(pressed_at, to.pixel) { @has_dragged = true }
  if not @has_dragged or pull.length() * to.pixels_per_cell <= slack { return }

  lever = @lever.rotate(direction(disk.angle_of(@notches)))
  swing = lever.cross(pull).atan2(lever.dot(pull))
  @notches += (swing / disk.angle_of(stride)).round().to_int_clamped(-99, 99) * stride
}

// A tap gives a quarter turn.
pub fn Grip.release(edit self) {
  spec is_tap = (old self).is_held() and not old @has_dragged
  claim @notches == if is_tap { disk.quarter } else { old @notches }

  if @is_held() and not @has_dragged { @notches = disk.quarter }
  @pressed_at = none
}

// Puts the disk back as it was.
pub fn Grip.cancel(edit self) { (@notches, @pressed_at) = (0, none) }

pub fn Grip.ease(edit self, seconds: F32) {
  remaining = disk.angle_of(@notches) - @angle
  @angle += remaining * (1 - exp(-seconds * 13))
  is_up = @is_held() or remaining.abs() > 0.15
  @height = shading.saturate(@height + seconds * (if is_up { 8 } else { -6 }))
}

pub fn Grip.has_landed(self) -> Bool {
  not @is_held() and @height == 0 and (disk.angle_of(@notches) - @angle).abs() < 0.01
}

// Whole turns are left out, and the rest is given the shorter way around.
pub fn Grip.twist(self) -> Twist {
  clockwise = @notches.floor_mod(disk.full_turn)
  notches = if clockwise <= disk.full_turn / 2 { clockwise } else { clockwise - disk.full_turn }
  Twist { disk: @disk, notches, spot: @spot, from: @from }
}
