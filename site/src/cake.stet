// A cake is an ordinary heap with a ring drawn around it. No ant can sense the ring.
import shading { Vec2 }
import ./field { Cell, Column, Row }

pub const ring_radius = 8

pub data Cake { column: Column, row: Row }

fn Cake.cell(self) -> Cell { field.cell(@column, @row) }

pub fn Cake.middle(self) -> Vec2 { field.middle(@cell()) }

// Whether a cell is inside the ring.
pub fn Cake.holds(self, cell: Cell) -> Bool {
  spec across = field.column(cell) - @column
  spec down = field.row(cell) - @row
  claim result == (across * across + down * down <= 8 * 8)

  field.gap_squared(cell, @cell()) <= ring_radius * ring_radius
}

pub fn is_in_a_ring(cell: Cell, cakes: [Cake]) -> Bool { cakes.any(one => one.holds(cell)) }
