// The rounds of Guard the cake. A change to how ants behave changes every result, and round.tests
// then says whether these are still fair.
import shading { Vec2 }
import ./cake { Cake }
import ./field { Column, Row }

// The `seed` founds the round's colony. Hint marks the `winning_forks`, since some taps on each of
// them win it.
pub data Round {
  seed: Int,
  cakes: List<Cake>,
  twists: Size,
  limit: Size,
  winning_forks: List<Vec2>,
} where 1 <= cakes.size <= 4 and 1 <= twists <= 3

pub const count = 8

pub type Number = Int where 1 <= it <= count

pub fn numbered(number: Number) -> Round { all[number - 1] }

// Each comment says about how many of the plans that tap forks were found to win.
const all: [Round; count] = [
  // One in 17.
  Round {
    seed: 1,
    cakes: [cake_at(151, 202)],
    twists: 1,
    limit: 60,
    winning_forks: [fork_at(159, 165)],
  },

  // One in 23.
  Round {
    seed: 4,
    cakes: [cake_at(140, 201), cake_at(179, 207)],
    twists: 1,
    limit: 50,
    winning_forks: [fork_at(170, 172)],
  },

  // One in 66.
  Round {
    seed: 5,
    cakes: [cake_at(220, 20), cake_at(248, 20)],
    twists: 1,
    limit: 40,
    winning_forks: [fork_at(225, 76)],
  },

  // One in 80.
  Round {
    seed: 14,
    cakes: [cake_at(223, 18), cake_at(51, 136), cake_at(33, 171)],
    twists: 2,
    limit: 60,
    winning_forks: [fork_at(71, 165), fork_at(222, 77)],
  },

  // One in 160.
  Round {
    seed: 12,
    cakes: [cake_at(182, 20), cake_at(132, 62), cake_at(162, 215)],
    twists: 2,
    limit: 70,
    winning_forks: [fork_at(152, 183), fork_at(166, 79)],
  },

  // One in 500.
  Round {
    seed: 15,
    cakes: [cake_at(193, 20), cake_at(101, 36), cake_at(209, 219), cake_at(236, 219)],
    twists: 2,
    limit: 70,
    winning_forks: [fork_at(173, 74), fork_at(221, 168)],
  },

  // One in 1,000.
  Round {
    seed: 13,
    cakes: [cake_at(301, 50), cake_at(101, 55), cake_at(127, 216), cake_at(157, 217)],
    twists: 3,
    limit: 70,
    winning_forks: [fork_at(134, 58), fork_at(160, 161), fork_at(257, 54)],
  },

  // One in 5,000.
  Round {
    seed: 9,
    cakes: [cake_at(190, 32), cake_at(151, 40), cake_at(262, 170), cake_at(168, 204)],
    twists: 3,
    limit: 80,
    winning_forks: [fork_at(169, 168), fork_at(176, 67), fork_at(224, 160)],
  },
]

fn cake_at(column: Column, row: Row) -> Cake { Cake { column, row } }

fn fork_at(column: Column, row: Row) -> Vec2 { field.middle(field.cell(column, row)) }
