// A cake is an ordinary heap with a ring drawn around it. No ant can sense the ring.
import shading { Vec2 }
import ./disk { Disk }
import ./field { Cell, Column, Row }

pub const ring_radius = 8

pub data Cake { column: Column, row: Row }

fn Cake.cell(self) -> Cell { field.cell(@column, @row) }

pub fn Cake.middle(self) -> Vec2 { field.middle(@cell()) }

// Whether a cell is inside the ring.
pub fn Cake.holds(self, cell: Cell) -> Bool {
  spec across = field.column(cell) - @column
  spec down = field.row(cell) - @row
  claim result == (across * across + down * down <= 8 * 8)

  field.gap_squared(cell, @cell()) <= ring_radius * ring_radius
}

// Whether a disk's rim, which is half a cell beyond its radius, stays outside the ring.
pub fn Cake.is_clear_of(self, turning: Disk) -> Bool {
  reach = turning.radius + ring_radius
  field.gap_squared(field.cell(turning.column, turning.row), @cell()) > reach * reach + reach
}

pub fn is_in_a_ring(cell: Cell, cakes: [Cake]) -> Bool { cakes.any(one => one.holds(cell)) }
