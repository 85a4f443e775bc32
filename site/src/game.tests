import random
import shading { vec2 }
import ./testing/places { west_fork }
import ./testing/playing { any_deed, are_alike, hand_on, settle, tap }

test "whatever is done in rounds, Leave brings back the colony, its puzzle and Turn back" {
  set_time_limit(120s)
  var game = Game.new(), rng = random.new(each(1..=3))
  game.set_radius(35)
  game.carry_out(:pose_puzzle)
  untapped = copy game.own.colony.ground
  dials = game.own.puzzle?.dials() else panic("no puzzle")
  tap(edit game, dials[0].middle())
  settle(edit game)
  before = copy game.own
  expect before.colony.ground != untapped

  game.carry_out(:open_round(3))
  game.set_radius(50)
  for deed in [Deed.go, :try_again, :give_up, :open_round(4), :go, :leave_round] {
    for _ in 0..40 {
      game.carry_out(any_deed(dials[0].middle(), edit rng))
      game.advance(0.125, 4)
    }

    expect game.world().radius == 20 and game.world().puzzle is none
    game.carry_out(deed)
  }

  expect are_alike(game.world(), before) and game.world().radius == 35
  expect game.world().puzzle?.dials() == dials
  game.carry_out(:undo)
  settle(edit game)
  expect game.world().colony.ground == untapped
}

test "a disk that's held as a round opens is put back unturned" {
  var game = Game.new()
  before = copy game.own
  game.carry_out(:press(hand_on(west_fork)))
  game.carry_out(:move(hand_on(west_fork + vec2(0, 40))))
  for deed in [Deed.open_round(1), :release, :leave_round] { game.carry_out(deed) }
  settle(edit game)
  expect game.world().grip is none and are_alike(game.world(), before)
}
