import math { pi }
import ./disk { Disk }
import ./testing/roads { lay_road }

const junction = vec2(100.5, 100.5)

// A fork whose stem leaves the junction at this angle.
fn fork_with_stem(angle: F32) -> Layer {
  var smells: Layer = field.empty_layer()
  for turn in [0, pi - 0.52, pi + 0.52] { lay_road(edit smells, junction, angle + F32(turn), 30) }
  smells
}

fn home_as_read(smells: Layer, heading: F32) -> Vec2? {
  direction(heading + (try fork_at(smells, junction, direction(heading))).stem_bearing())
}

test "a fork's stem is found whichever way the fork lies and the ant faces" {
  angle = F32(each(0..9)) * 0.7
  smells = fork_with_stem(angle)
  for heading in 0..13 {
    home = home_as_read(smells, F32(heading) * 0.5) else panic("no fork")
    expect home.dot(direction(angle)) > 0.97
  }
}

test "a fork that has been turned is read as pointing home the new way" {
  notches = each(1..24)
  turned = Disk.around(junction, 20).turned(fork_with_stem(0), notches)
  home = home_as_read(turned, 1) else panic("no fork")
  expect home.dot(direction(disk.angle_of(notches))) > 0.95
}

test "walking out along a branch, an ant never reads the fork behind it backward" {
  smells = fork_with_stem(pi)
  outward = direction(0.52)
  for step in 0..25 {
    expect fork_at(smells, junction + outward * F32(step), outward)?.is_facing_home() != true
  }
}

test "at a fork there are two trails ahead, one to each side" {
  [left, right] = trails_ahead(fork_with_stem(pi), junction, vec2(1, 0))[..] else panic("not two")
  expect left.bearing.is_near(-0.52, 0.1) and right.bearing.is_near(0.52, 0.1)
}

test "a crumb is smelled from nearby, on the side where it lies" {
  var crumbs: Layer = field.empty_layer()
  crumbs[field.cell(100, 105)] = 1
  expect nearest_crumb(crumbs, junction, vec2(1, 0))?.is_near(pi / 2, 0.01) == true
  expect nearest_crumb(crumbs, junction - vec2(0, 3), vec2(1, 0)) is none
}

test "a far heap is a lure only until a road reaches it" {
  var smells: Layer = field.empty_layer(), crumbs: Layer = field.empty_layer(), rng = random.new(1)
  for y in 128..133 {
    for x in 128..133 { crumbs[field.cell(x, y)] = 1 }
  }

  before = List.filled_by(2000, _ => sniff_for_heap(smells, crumbs, junction, vec2(1, 0), edit rng))
  expect before.any(lure => lure?.bearing.is_near(pi / 4, 0.1) == true)
  lay_road(edit smells, vec2(130, 130), 0, 30)
  for _ in 0..2000 {
    expect sniff_for_heap(smells, crumbs, junction, vec2(1, 0), edit rng) is none
  }
}
