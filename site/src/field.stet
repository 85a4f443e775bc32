// The field that the ants live on is a grid of square cells, numbered in rows from the top left.
import shading { Vec2, vec2 }

pub const width = 384
pub const height = 240
pub const cell_count = width * height
pub const size: Vec2 = vec2(F32(width), F32(height))

pub type Column = Int where 0 <= it < width
pub type Row = Int where 0 <= it < height
pub type Cell = Int where 0 <= it < cell_count

// How much each cell has of one thing, such as scent or crumbs.
pub type Layer = List<u16> where it.size == cell_count

pub fn empty_layer() -> Layer { List.filled(cell_count, u16(0)) }

pub fn cell(column: Column, row: Row) -> Cell { row * width + column }

pub fn column(of: Cell) -> Column { of % width }

pub fn row(of: Cell) -> Row { of / width }

// The square of the distance between two cells.
pub fn gap_squared(one: Cell, other: Cell) -> Int {
  (across, down) = (column(one) - column(other), row(one) - row(other))
  across * across + down * down
}

// Places are measured in cells, so the first cell's middle is at (0.5, 0.5).
pub fn middle(of: Cell) -> Vec2 { vec2(F32(column(of)) + 0.5, F32(row(of)) + 0.5) }

// A place that's off the field gets the nearest cell on it.
pub fn cell_at(place: Vec2) -> Cell {
  cell(place.x.to_int_clamped(0, width - 1), place.y.to_int_clamped(0, height - 1))
}

// Whether a place is on the field, and at least `margin` from every edge.
pub fn has(place: Vec2, margin: F32 = 0) -> Bool {
  margin <= place.x < F32(width) - margin and margin <= place.y < F32(height) - margin
}

// The nearest place that's on the field.
pub fn nearest(place: Vec2) -> Vec2 {
  vec2(place.x.clamp(0, F32(width) - 0.01), place.y.clamp(0, F32(height) - 0.01))
}
