// The rounds of Guard the cake.
import shading { Vec2, vec2 }
import ./cake { Cake }
import ./field

// The `seed` founds the round's colony. Some taps on each of the forks in `hint` win it.
pub data Round { seed: Int, cakes: List<Cake>, twists: Size, limit: Size, hint: List<Vec2> }
  where 1 <= cakes.size <= 4 and 1 <= twists <= 3

pub const count = 1

pub type Number = Int where 1 <= it <= count

pub fn numbered(number: Number) -> Round { all[number - 1] }

const all: [Round; count] = [
  Round { seed: 1, cakes: [cake_at(151, 202)], twists: 1, limit: 60, hint: [vec2(159, 165)] },
]

fn cake_at(column: field.Column, row: field.Row) -> Cake { Cake { column, row } }
