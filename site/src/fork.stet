// How an ant reads a fork. The two branches that are closest together lead away from the nest, so
// the third one, the stem, leads home. This module sees nothing but angles.
import math { tau }

// An ant smells along this many rays, which are evenly spaced around it.
pub const ray_count = 32
const right_angle = ray_count / 4

// A ray's number, counted clockwise from the way that the ant is facing.
pub type Ray = Int where 0 <= it < ray_count

pub data Fork { stem: Ray, branches: (Ray, Ray) }

// The angle between two rays, the short way around.
pub fn gap(a: Ray, b: Ray) -> Int { min((a - b).abs(), ray_count - (a - b).abs()) }

// Reads the roads that meet where an ant stands, given the scent along each of its rays. A ray with
// less than `weakest` isn't a road.
pub fn read(rays: [F32; ray_count], weakest: F32) -> Fork? {
  [a, b, c] = roads_in(rays, weakest)[..] else return none
  judge(a, b, c)
}

// A road is a ray that's stronger than the two on each side of it.
fn roads_in(rays: [F32; ray_count], weakest: F32) -> List<Ray> {
  var roads = List<Ray>()
  for ray in 0..ray_count {
    strength = rays[ray]
    if strength < weakest { continue }
    before = max(rays[rotated(ray, ray_count - 1)], rays[rotated(ray, ray_count - 2)])
    after = max(rays[rotated(ray, 1)], rays[rotated(ray, 2)])
    if strength > before and strength >= after { roads.push(ray) }
  }

  roads
}

fn rotated(ray: Ray, by: Ray) -> Ray {
  if ray + by < ray_count { ray + by } else { ray + by - ray_count }
}

// Returns none for a shape that could be taken either way, such as a T or an even Y.
fn judge(a: Ray, b: Ray, c: Ray) -> Fork? {
  claim if result is some(fork) {
    (left, right) = fork.branches
    is_permutation([fork.stem, left, right], [a, b, c])
      and gap(left, right) < min(gap(fork.stem, left), gap(fork.stem, right))
  }

  if is_stem(a, b, c) { return Fork { stem: a, branches: (b, c) } }
  if is_stem(b, c, a) { return Fork { stem: b, branches: (c, a) } }
  if is_stem(c, a, b) { return Fork { stem: c, branches: (a, b) } }
  none
}

// The branches have to be within a right angle, and clearly closer to each other than to the stem.
fn is_stem(stem: Ray, left: Ray, right: Ray) -> Bool {
  spread = gap(left, right)
  nearest = min(gap(stem, left), gap(stem, right))
  spread <= right_angle < nearest and spread + 2 <= nearest
}

// The angle of a ray in radians, clockwise from straight ahead.
pub fn bearing_of(ray: Int) -> F32 { F32(ray) * (tau / F32(ray_count)) }

pub fn Fork.stem_bearing(self) -> F32 { bearing_of(@stem) }

// An ant that's facing the stem's side of the fork is on its way home, as far as it can tell.
pub fn Fork.is_facing_home(self) -> Bool { gap(@stem, 0) < right_angle }

// There's no compass in this. If the ground is turned, the way that's taken for home turns with it.
pub proof fn home_turns_with_the_fork(a: Ray, b: Ray, c: Ray, by: Ray) {
  spec before = judge(a, b, c)
  spec after = judge(rotated(a, by), rotated(b, by), rotated(c, by))
  claim after.map(fork => fork.stem) == before.map(fork => rotated(fork.stem, by))
}

// A fork whose branches are from 34 to 79 degrees apart, and 112 or more from its stem, is always
// read, in whichever order its roads were found.
pub proof fn a_plain_fork_is_read(stem: Ray, left: Ray, right: Ray) {
  require 3 <= gap(left, right) <= 7 and gap(stem, left) >= 10 and gap(stem, right) >= 10
  claim judge(stem, left, right)?.stem == stem
  claim judge(left, stem, right)?.stem == stem
  claim judge(left, right, stem)?.stem == stem
}
