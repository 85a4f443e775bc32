import shading { vec2 }
import ./disk { Disk }

fn west(notches: Int) -> Twist {
  Twist { disk: Disk { column: 100, row: 100, radius: 20 }, notches }
}

fn east(notches: Int) -> Twist {
  Twist { disk: Disk { column: 101, row: 100, radius: 20 }, notches }
}

test "turns of one disk in a row are one twist, by their sum" {
  expect from_turns([west(6), west(1), west(-3)]) == [west(4)]
  expect from_turns([west(6), west(6), west(6)]) == from_turns([west(-6)])
  expect from_turns([west(6), east(6), west(-6)]) == [west(6), east(6), west(18)]
}

test "whole turns are no twist, so the turns on either side of them are in a row" {
  expect from_turns([west(12), west(12)]).is_empty()
  expect from_turns([west(12), west(12), west(6)]) == [west(6)]
  expect from_turns([west(1), east(6), east(-6), west(2)]) == [west(3)]
}

test "a plan doesn't say how its turns were made" {
  expect from_turns([Twist { ..west(6), spot: vec2(99, 98), from: 24 }]) == [west(6)]
}
