// Each road is smelled on its own ray, and more faintly on the next one to each side.
fn rays_of(roads: [Ray]) -> [F32; ray_count] {
  var rays = [F32(0); ray_count]
  for road in roads {
    rays[road] = 10
    rays[rotated(road, 1)] = 6
    rays[rotated(road, ray_count - 1)] = 6
  }

  rays
}

test "with the two close branches ahead, an ant is facing away from home" {
  fork = read(rays_of([3, 16, 29]), 5) else panic("no fork")
  expect fork.stem == 16 and not fork.is_facing_home()
}

test "coming down one of the close branches, an ant is facing home" {
  fork = read(rays_of([3, 16, 22]), 5) else panic("no fork")
  expect fork.stem == 3 and fork.is_facing_home()
}

test "a plain road, a T, an even Y and a crossing say nothing" {
  expect read(rays_of([0, 16]), 5) is none
  expect read(rays_of([0, 8, 16]), 5) is none
  expect read(rays_of([0, 11, 21]), 5) is none
  expect read(rays_of([0, 5, 16, 21]), 5) is none
}

test "a branch that's too faint doesn't make a fork" {
  var rays = rays_of([3, 16])
  rays[29] = 4
  expect read(rays, 5) is none
  expect read(rays, 3) is not none
}

test "even scent in every direction says nothing" { expect read([F32(10); ray_count], 5) is none }
