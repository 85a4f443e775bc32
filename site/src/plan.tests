import shading { vec2 }
import ./disk { Disk }

fn west(notches: Int) -> Twist {
  Twist { disk: Disk { column: 100, row: 100, radius: 20 }, notches }
}

fn east(notches: Int) -> Twist {
  Twist { disk: Disk { column: 101, row: 100, radius: 20 }, notches }
}

test "turns of one disk are one twist, by their sum, in the place of the first" {
  expect from_turns([west(6), west(1), west(-3)]) == [west(4)]
  expect from_turns([west(6), west(6), west(6)]) == from_turns([west(-6)])
  expect from_turns([west(6), east(6), west(-7)]) == [west(23), east(6)]
}

test "whole turns are no twist" {
  expect from_turns([west(12), west(12)]).is_empty()
  expect from_turns([west(12), west(12), west(6)]) == [west(6)]
  expect from_turns([west(1), east(6), east(-6), west(2)]) == [west(3)]
  expect from_turns([west(6), east(6), west(-6)]) == [east(6)]
}

test "a disk that has come full circle keeps its place only until another is turned" {
  circled = [west(6), east(6), west(18)]
  expect from_turns(circled + [west(6)]) == [west(6), east(6)]
  expect from_turns(circled + [east(1), west(6)]) == [east(7), west(6)]
}

test "a plan doesn't say how its turns were made" {
  expect from_turns([Twist { ..west(6), spot: vec2(99, 98), from: 24 }]) == [west(6)]
}
