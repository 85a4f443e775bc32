import shading { vec2 }

const far_nest = Surroundings { nest: vec2(20, 20), is_scent_set: true }

fn walking(at: Vec2, heading: F32) -> Ant { Ant { at, was_at: at, heading, is_underground: false } }

// An odd angle leaves a road ragged, and most of all near the largest disk's rim.
// One that's laid between two turns is turned back with the disk, and so is moved twice.
test "an ant can follow a road to the rim of the largest disk, however that's been turned" {
  set_time_limit(300s)
  turning = Disk { column: 200, row: 120, radius: 60 }
  heading = F32(each(0..30)) * pi / 60
  from = each(0..disk.quarter)
  for notches in 1..disk.quarter {
    var ground = Ground.new(), rng = random.new(1)
    for step in 0..60 {
      scent.dab(edit ground.scent, turning.middle() + direction(heading) * F32(step), 15)
    }

    var walker = walking(turning.middle(), heading)
    ground.turn(turning, notches, from)
    walker.ride(turning, disk.angle_of(notches))
    road_end = turning.middle() + direction(walker.heading) * 56
    for _ in 0..56 {
      _ = walker.step(edit ground, far_nest, edit rng)
      expect walker.mood == :sure
    }

    expect (walker.at - road_end).length() < 3
  }
}
