import shading { vec2 }

fn reading_at(x: F32, is_turned_back: Bool = false) -> Reading {
  Reading { at: vec2(x - 1, 50), homeward: vec2(-1, 0), is_turned_back }
}

test "readings of one fork share a signpost, which is alarmed only if an ant is sent back" {
  var posts = Signposts.new()
  posts.follow([reading_at(50), reading_at(53), reading_at(90, is_turned_back: true)])
  expect posts.all.map(post => post.alarm > 0) == [false, true]
  expect posts.nearest(vec2(85, 50), 10)?.at == vec2(90, 50)
  expect posts.nearest(vec2(70, 50), 10) is none
}

test "a signpost goes when its fork is no longer read" {
  var posts = Signposts.new()
  posts.follow([reading_at(50)])
  for _ in 0..100 { posts.follow([]) }
  expect posts.all.is_empty()
}

test "a signpost turns with its ground" {
  var posts = Signposts.new()
  posts.follow([reading_at(50.5)])
  posts.turn(Disk { column: 50, row: 50, radius: 20 }, disk.angle_of(disk.quarter))
  expect (posts.all[0].homeward - vec2(0, -1)).length() < 0.001
}
