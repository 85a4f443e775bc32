// Trail scent. There's one kind, and a cell holds only an amount of it, so nothing in it says which
// way an ant was going when it was laid.
import shading { Vec2, vec2 }
import ./field { Layer }

// Amounts are given in drops, and a cell counts in small parts of a drop.
pub const parts_per_drop = 256

// Ground soaks up less and less as it nears this much.
const soaked: F32 = 130

// Ants notice a trail from the first of these strengths, and count it as a road from the second.
pub const faint: F32 = 0.1
pub const road: F32 = 1.6

const dab_radius: F32 = 1.6

pub fn is_road(parts: u16) -> Bool { F32(parts) > road * F32(parts_per_drop) }

// The amount at a place, blended from the four nearest cells. There's none off the field.
pub fn at(scent: Layer, place: Vec2) -> F32 {
  if not field.has(place, margin: 1) { return 0 }
  (x, y) = (place.x - 0.5, place.y - 0.5)
  (column, row) = (x.to_int_clamped(0, field.width - 2), y.to_int_clamped(0, field.height - 2))
  (above, below) = (field.cell(column, row), field.cell(column, row + 1))
  across = x - F32(column)
  upper = shading.mix(F32(scent[above]), F32(scent[above + 1]), across)
  lower = shading.mix(F32(scent[below]), F32(scent[below + 1]), across)
  shading.mix(upper, lower, y - F32(row)) / F32(parts_per_drop)
}

// Lays a round dab, which is strongest in its middle.
pub fn dab(edit scent: Layer, place: Vec2, drops: F32) {
  for y in -2..=2 {
    for x in -2..=2 {
      beside = place + vec2(F32(x), F32(y))
      if not field.has(beside) { continue }
      cell = field.cell_at(beside)
      nearness = 1 - (field.middle(cell) - place).length_squared() / (dab_radius * dab_radius)
      if nearness > 0 {
        scent[cell] = with_added(scent[cell], drops * nearness * nearness)
      }
    }
  }
}

fn with_added(parts: u16, drops: F32) -> u16 {
  room = max(soaked * F32(parts_per_drop) - F32(parts), 0)
  u16((F32(parts) + room * min(drops / soaked, 1)).round().to_int_clamped(0, 65535))
}

// At five calls a second, a road that nobody walks loses half of its scent in about five seconds.
// Wrong turns have to fade this quickly, or they'd keep ants from ever finding a repair.
pub fn fade(edit scent: Layer) {
  for cell in 0..field.cell_count {
    parts = Int(scent[cell])
    if parts > 0 { scent[cell] = u16(max(parts - parts / 40 - 2, 0)) }
  }
}
